import calls { Seen }
import test_tabs { css }
import server/scenarios { wait }
import ./lending { Terms }
import ./main { play }
import ./requests
import ./rows { Note }
import ./helpers/casts { Cast, three_firms }
import ./helpers/deals { accepting, ask, close_request, filled, first_loan, lend, spares }
import ./helpers/in_march { days }

with scenarios

test "each firm sees its side of a loan, and a third sees none of it" with test_tabs {
  play(() => {
    Cast { spot, ann, bo, cy } = three_firms()
    id = ask(ann, spot, 16, days(10, 12))
    bo.send(Server.lending.offer(id, Seen.of(Note("")), Terms { quantity: 12, note: "$20 each" }))
    ann.send(accepting(ann, id, "Beam", 9))

    shown: List<Text> = [
      "9 × Spot",
      "Lender's terms: $20 each",
      "From Beam",
      "0113 496",
      "Wed, Mar 10 – Fri, Mar 12",
      "Travels on Mar 9 and Mar 13",
    ]
    expect ann.open_tab(each("/loans", "/requests/{id}")).texts(css("td .two-lines > *")) == shown
    expect bo.open_tab("/loans").is_visible("To Apex")
    expect cy.open_tab("/loans").is_visible("There are no loans here.")
    expect cy.send(Server.loans.cancel(first_loan(ann).id)) fails e and e.kind is :not_found
    expect bo.send(Server.loans.for_request(id)) fails e and e.kind is :not_found
  })
}

test "canceling a loan frees the lender's stock and opens the request again" with test_tabs {
  play(() => {
    Cast { spot, ann, bo, cy } = three_firms()
    id = ask(ann, spot, 16, days(10, 12))
    lend(bo, ann, id, 16)
    expect spares(cy).is_empty()

    tab = bo.open_tab("/loans")
    tab.click("Cancel Spot with Apex")
    tab.click("Cancel the loan")
    expect tab.is_visible("You canceled") and ann.open_tab("/loans").is_visible("They canceled")
    expect filled(ann, id) == 0 and spares(bo) == [20] and spares(cy) == [8]
    expect ann.send(Server.loans.cancel(first_loan(ann).id)) fails e
      and e.message == "That loan has already been canceled."
  })
}

test "closing a request keeps its loans, and canceling one doesn't open it again" {
  play(() => {
    Cast { spot, ann, bo, cy } = three_firms()
    id = ask(ann, spot, 16, days(10, 12))
    lend(bo, ann, id, 9)
    close_request(ann, id)
    expect first_loan(bo).stage == :agreed
    ann.send(Server.loans.cancel(first_loan(ann).id))
    expect spares(cy).is_empty()
  })
}

test "a loan goes through its days, and can't be canceled once it has begun" {
  play(() => {
    Cast { spot, ann, bo, .. } = three_firms()
    lend(bo, ann, ask(ann, spot, 16, days(3, 4)), 9)
    id = first_loan(bo).id
    for stage in [Stage.agreed, :going_out, :on_loan, :on_loan, :coming_back] {
      expect first_loan(bo).stage == stage and ann.send(Server.requests.list(false)).size == 1
      if stage is :on_loan | :coming_back {
        expect ann.send(Server.loans.cancel(id)) fails e and e.message.contains("has begun")
      }

      wait(24h)
    }

    expect ann.send(Server.requests.list(false)).is_empty()
    expect bo.send(Server.loans.list(false)).is_empty()
    expect bo.send(Server.loans.list(true)).map(it => it.stage) == [:finished]
  })
}

test "a loan can still be canceled on its transport day" {
  play(() => {
    Cast { spot, ann, bo, .. } = three_firms()
    lend(bo, ann, ask(ann, spot, 16, days(2, 4)), 9)
    ann.send(Server.loans.cancel(first_loan(ann).id))
  })
}
