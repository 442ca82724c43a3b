import test_tabs { css }
import server/scenarios { wait }
import ./main { play }
import ./helpers/accounts { suspend_firm }
import ./helpers/casts { Cast, three_firms }
import ./helpers/deals {
  accepting, amending, ask, close_request, filled, offer_from, offer_states, offering, revising,
  spares, withdraw_offer,
}
import ./helpers/in_march { days }
import ./helpers/shelves { book }

with scenarios

test "an asker accepts offers until the need is filled" with test_tabs {
  play(() => {
    Cast { spot, ann, bo, cy } = three_firms()
    id = ask(ann, spot, 16, days(10, 12))
    cy.send(offering(id, 6))
    bo.send(offering(id, 15))
    tab = ann.open_tab("/requests")
    expect tab.texts(css("tbody td"))
      == ["Spot", "Wed, Mar 10 – Fri, Mar 12", "0 of 16", "2 offers"]
    tab.click("Spot")
    expect tab.texts(css(".received .amount")) == ["Offers 6", "Offers 15"]

    tab.click("Accept from Cue")
    expect tab.texts(css(".stats dd")) == ["16", "6", "10", "Open"]
    expect tab.value("How many from Beam") == "10"
    tab.click("Accept from Beam")
    expect tab.texts(css(".stats dd")) == ["16", "16", "0", "Filled"]
    expect spares(bo).is_empty() and spares(cy).is_empty()
  })
}

test "a loan comes off what the lender can spare, on its transport days too" {
  play(() => {
    Cast { spot, ann, bo, .. } = three_firms()
    id = ask(ann, spot, 12, days(10, 12))
    bo.send(offering(id, 12))
    ann.send(accepting(ann, id, "Beam", 12))
    for day in [7, 8, 14, 15] { _ = ask(ann, spot, 30, days(day, day)) }
    expect spares(bo) == [20, 8, 8, 20]
  })
}

test "nobody accepts more than was offered or is needed, or asks for fewer than they've accepted" {
  play(() => {
    Cast { spot, ann, bo, cy } = three_firms()
    id = ask(ann, spot, 10, days(10, 12))
    cy.send(offering(id, 6))
    bo.send(offering(id, 10))
    expect ann.send(accepting(ann, id, "Cue", 7)) fails e and e.message == "They only offered 6."
    ann.send(accepting(ann, id, "Cue", 6))
    expect ann.send(accepting(ann, id, "Beam", 5)) fails e and e.message == "You only need 4 more."
    expect ann.send(amending(ann, id, quantity: 5)) fails e
      and e.message.starts_with("You've already accepted 6.")

    _ = ann.send(amending(ann, id, quantity: 6))
    expect offer_states(bo) == [:filled]
  })
}

test "an offer stands only while its lender can spare all of it" with test_tabs {
  play(() => {
    Cast { spot, ann, cy, .. } = three_firms()
    id = ask(ann, spot, 10, days(10, 12))
    cy.send(offering(id, 8))
    book(cy, spot, 1, days(13, 13))
    expect ann.open_tab("/requests/{id}").is_visible("No longer available")
    expect ann.send(Server.requests.list(false))[0].offer_count == 0
    expect ann.send(accepting(ann, id, "Cue", each(1, 8))) fails e
      and e.message == "Cue can no longer lend what it offered."

    _ = cy.send(revising(id, 8, 7))
    ann.send(accepting(ann, id, "Cue", 7))
  })
}

test "a declined offer can't be accepted, but its lender can offer again" with test_tabs {
  play(() => {
    Cast { spot, ann, cy, .. } = three_firms()
    id = ask(ann, spot, 10, days(10, 12))
    cy.send(offering(id, 8))
    too_late = accepting(ann, id, "Cue", 8)
    ann.open_tab("/requests/{id}").click("Decline Cue")
    expect ann.send(Server.borrowing.offers(id)).is_empty()
    expect ann.send(too_late) fails e and e.message.contains("already been answered")

    tab = cy.open_tab("/")
    expect tab.is_visible("Declined")
    tab.click("Offer again")
    tab.click("Send")
    ann.send(accepting(ann, id, "Cue", 8))
  })
}

test "a screen that's behind can't accept an offer once things have changed" {
  play(() => {
    Cast { spot, ann, cy, .. } = three_firms()
    id = ask(ann, spot, 10, days(2, 4))
    cy.send(offering(id, 8))
    too_late = accepting(ann, id, "Cue", 5)
    reason = each("changed since", "withdrawn", "closed", "too late", "no longer lend", "suspended")
    match reason {
      "changed since" => _ = cy.send(revising(id, 8, 6))
      "withdrawn" => withdraw_offer(cy, id)
      "closed" => close_request(ann, id)
      "too late" => wait(15h)
      "no longer lend" => suspend_firm("Cue")
      else => suspend_firm("Apex")
    }

    expect ann.send(too_late) fails e and e.message.contains(reason)
    expect filled(ann, id) == 0
  })
}

test "only the asker sees, accepts or declines an offer" {
  play(() => {
    Cast { spot, ann, bo, cy } = three_firms()
    id = ask(ann, spot, 10, days(10, 12))
    cy.send(offering(id, 8))
    seen = offer_from(ann, id, "Cue")
    for other in [bo, cy] {
      expect other.send(Server.borrowing.offers(id)) fails e and e.kind is :not_found
      expect other.send(Server.borrowing.accept(seen, 8)) fails e and e.kind is :not_found
      expect other.send(Server.borrowing.decline(seen)) fails e and e.kind is :not_found
    }
  })
}
