import test_tabs { css }
import server/scenarios { TestClient }
import ./account { signed_in }
import ./bookings { book }
import ./colleagues { colleague }
import ./equipment { add_type }
import ./firms { founder }
import ./main { play }
import ./shelf { days }

with scenarios

fn owned_by(member: TestClient, equipment_id: Str) -> Count {
  member.send(Server.stock.list()).first_where(it => it.id == equipment_id)?.owned else 0
}

pub fn set_stock(member: TestClient, equipment_id: Str, owned: Count) {
  _ = member.send(Server.stock.set(equipment_id, Edit.of(owned_by(member, equipment_id), owned)))
}

test "a firm enters its stock, and a partner's stays its own" with test_tabs {
  play(() => {
    (spot, ann, bo) = (add_type("Spot"), founder("ann", "Arc"), founder("bo", "Beam"))
    tab = ann.open_tab("/stock")
    tab.type("How many Spot", "24")
    tab.press("tab")
    expect tab.is_visible("Spot is saved.")
    expect owned_by(ann, spot) == 24 and owned_by(bo, spot) == 0

    tab.type("How many Spot", "-3")
    tab.press("enter")
    expect tab.is_visible("Enter a number from 0 to 99,999.") and owned_by(ann, spot) == 24
  })
}

test "a count from a screen that's behind doesn't undo a colleague's" {
  play(() => {
    (spot, ann) = (add_type("Spot"), founder("ann", "Arc"))
    set_stock(colleague(ann, "di"), spot, 12)
    expect ann.send(Server.stock.set(spot, Edit.of(0, 8))) fails e and e.code == "changed_elsewhere"
    expect owned_by(ann, spot) == 12
  })
}

test "a retired type stays only on the lists of firms that own it" with test_tabs {
  play(() => {
    (spot, wash, ann) = (add_type("Spot"), add_type("Wash"), founder("ann", "Arc"))
    set_stock(ann, spot, 2)
    for id in [spot, wash] {
      signed_in("admin").send(Server.equipment.set_retired(id, true))
    }

    expect ann.open_tab("/stock").texts(css(".type-name")) == ["Spot Retired"]
  })
}

test "a slip to 0 can be undone for a retired type that's still booked" with test_tabs {
  play(() => {
    (spot, ann) = (add_type("Spot"), founder("ann", "Arc"))
    set_stock(ann, spot, 10)
    book(ann, spot, 8, days(10, 12))
    signed_in("admin").send(Server.equipment.set_retired(spot, true))
    tab = ann.open_tab("/stock")
    for count in ["0", "10"] {
      tab.type("How many Spot", count)
      tab.press("enter")
    }

    expect owned_by(ann, spot) == 10
  })
}

test "a coordinator has no stock list to see, and stock needs a listed type" {
  play(() => {
    expect signed_in("admin").send(Server.stock.list()) fails e and e.kind is :forbidden
    expect founder("ann", "Arc").send(Server.stock.set("nothing", Edit.of(0, 1))) fails e
      and e.message == "That isn't on the equipment list."
  })
}
