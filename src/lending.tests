import test_tabs { css }
import server/scenarios { TestClient, becomes_true, wait }
import ./account { signed_in }
import ./bookings { book }
import ./equipment { add_type }
import ./firms { applicant, founder }
import ./main { play }
import ./requests { ask, close_request }
import ./shelf { days }
import ./stock { set_stock }
import ./admissions

with scenarios

// Ann is at Arc, which has no spots. Bo is at Beam, which has 20, and Cy is at Cue, which has 8.
pub data Cast { spot: Text, ann: TestClient, bo: TestClient, cy: TestClient }

pub fn three_firms() -> Cast {
  cast = Cast {
    spot: add_type("Spot"),
    ann: founder("ann", "Arc"),
    bo: founder("bo", "Beam"),
    cy: founder("cy", "Cue"),
  }

  set_stock(cast.bo, cast.spot, 20)
  set_stock(cast.cy, cast.spot, 8)
  cast
}

// What the member's firm could spare for each request that it's shown.
pub fn spares(member: TestClient) -> List<Int> {
  member.send(Server.lending.list()).map(it => it.spare)
}

test "a partner is shown what's free on each day, and the lowest" with test_tabs {
  play(() => {
    Cast { spot, ann, bo, .. } = three_firms()
    book(bo, spot, 3, days(5, 10))
    book(bo, spot, 5, days(10, 11))
    book(bo, spot, 9, days(13, 20))
    _ = ask(ann, spot, 16, days(10, 12))

    tab = bo.open_tab("/")
    expect tab.texts(css(".need hgroup > *")) == ["16 × Spot", "Wed, Mar 10 – Fri, Mar 12"]
    expect tab.texts(css(".strip small")) == ["9", "10", "11", "12", "13"]
    expect tab.texts(css(".strip b")) == ["17", "12", "15", "20", "11"]
    expect tab.texts(css(".strip .transport small")) == ["9", "13"]
    expect tab.texts(css(".strip .lowest small")) == ["13"]
    expect tab.is_visible("You can spare 11")
  })
}

test "a request is shown only to partners who have that type free on every day" {
  play(() => {
    Cast { spot, ann, bo, cy } = three_firms()
    (wash, di) = (add_type("Wash"), founder("di", "Dim"))
    set_stock(di, wash, 50)
    set_stock(ann, spot, 4)
    book(cy, spot, 8, each(days(1, 9), days(11, 11), days(13, 20)))
    _ = ask(ann, spot, 16, days(10, 12))
    expect spares(bo) == [20]
    expect spares(cy).is_empty() and spares(di).is_empty() and spares(ann).is_empty()
  })
}

test "only bookings of the same type count against a request" {
  play(() => {
    Cast { spot, ann, cy, .. } = three_firms()
    wash = add_type("Wash")
    book(cy, wash, 8, days(10, 12))
    book(ann, spot, 8, days(10, 12))
    _ = ask(ann, spot, 16, days(10, 12))
    expect spares(cy) == [8]
  })
}

test "a request comes and goes on an open board as the partner's bookings change" with test_tabs {
  play(() => {
    Cast { spot, ann, cy, .. } = three_firms()
    tab = cy.open_tab("/")
    _ = ask(ann, spot, 16, days(10, 12))
    expect becomes_true(15s, () => tab.is_visible("You can spare 8"))
    book(cy, spot, 8, days(13, 13))
    expect becomes_true(15s, () => not tab.is_visible("16 × Spot"))
  })
}

test "a request leaves the board when it's closed or too late, or either firm is suspended" {
  play(() => {
    Cast { spot, ann, bo, .. } = three_firms()
    id = ask(ann, spot, 16, days(2, 3))
    expect spares(bo) == [20]
    match each("closed", "late", "Arc", "Beam") {
      "closed" => close_request(ann, id)
      "late" => wait(15h)
      firm => signed_in("admin").send(Server.admissions.suspend(applicant(firm)))
    }

    expect spares(bo).is_empty()
  })
}
