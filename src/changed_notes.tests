// A firm only lends for the job that it was shown, however the request's note is changed.
import test_tabs { css }
import server/scenarios { becomes_true, kill, start, wait }
import ./borrowing
import ./loans
import ./main { play }
import ./requests
import ./helpers/accounts { colleague }
import ./helpers/casts { Cast, indoor_job, indoors, outdoors }
import ./helpers/deals { accepting, amending, filled, offer_states, offering }
import ./helpers/races { race, went_through }
import ./helpers/shelves { set_stock }

with scenarios

test "none of an offer can be accepted once the note has changed" with test_tabs {
  play(() => {
    (Cast { ann, bo, .. }, id) = indoor_job()
    bo.open_tab("/").click("Offer")
    from_old_page = accepting(ann, id, "Beam", each(10, 1))
    _ = ann.send(amending(ann, id, note: outdoors))
    expect ann.send(from_old_page) fails e
      and e.kind is :invalid
      and e.message == "Your note has changed, so Beam has to confirm its offer first."
    expect ann.send(accepting(ann, id, "Beam", 1)) fails e and e.message.contains("has to confirm")
    expect filled(ann, id) == 0 and ann.send(Server.requests.list(false))[0].offer_count == 0

    tab = ann.open_tab("/requests/{id}")
    expect tab.is_visible("Waiting for Beam to confirm your new note")
    expect not tab.is_visible("Accept from Beam")
    tab.click("Decline Beam")
    _ = ann.send(amending(ann, id, note: indoors))
    expect offer_states(bo) == [:declined]
  })
}

test "an offer stands again once the note is exactly as it was, whatever the quantity"
    with test_tabs {
  play(() => {
    (Cast { ann, bo, .. }, id) = indoor_job()
    bo.open_tab("/").click("Offer")
    for note in [outdoors, "", "indoors, Leeds Grand", "Indoors, Leeds Grand "] {
      _ = ann.send(amending(ann, id, note: note))
      expect offer_states(bo) == [:on_hold]
    }

    _ = ann.send(amending(ann, id, note: indoors))
    _ = ann.send(amending(ann, id, quantity: 12))
    ann.send(accepting(ann, id, "Beam", 10))
  })
}

test "when a note is changed as an offer is accepted, any loan is on the old note" {
  play(() => {
    (Cast { ann, bo, .. }, id) = indoor_job()
    bo.send(offering(id, 10, seen: indoors))
    (accept, reword) = (accepting(ann, id, "Beam", 10), amending(ann, id, note: outdoors))
    race(ann.new_call(accept), colleague(ann, "di").new_call(reword), replies => {
      notes = bo.send(Server.loans.list(false)).map(it => copy it.request_note)
      expect went_through(replies[1])
      if went_through(replies[0]) {
        expect notes == [some(Text(indoors))]
      } else {
        expect replies[0].contains("has to confirm") and notes.is_empty()
      }
    })
  })
}

test "an offer that crosses with a change of note is refused" with test_tabs {
  play(() => {
    (Cast { ann, bo, .. }, id) = indoor_job()
    tab = bo.open_tab("/")
    tab.set_network(:late_request(2s))
    tab.click("Offer")
    _ = ann.send(amending(ann, id, note: outdoors))
    wait(15s)
    expect ann.send(Server.borrowing.offers(id)).is_empty()
    expect tab.is_visible(outdoors)
    expect tab.is_visible("The request's note has changed. Read the new one before you offer.")

    tab.click("Offer")
    ann.send(accepting(ann, id, "Beam", 10))
  })
}

test "a note that changes while a lender is typing stops their next press" with test_tabs {
  play(() => {
    (Cast { ann, bo, .. }, id) = indoor_job()
    (tab, button) = (bo.open_tab("/"), each("Offer", "Send"))
    if button == "Send" {
      tab.click("Offer")
      tab.click("Change")
    }

    tab.type("How many", "7")
    _ = ann.send(amending(ann, id, note: outdoors))
    expect becomes_true(15s, () => tab.is_visible(outdoors))
    tab.click(button)
    expect not ann.send(Server.borrowing.offers(id)).any(it => it.stands)

    tab.click(button)
    expect ann.send(Server.borrowing.offers(id)).map(it => (Int(it.proposal.quantity), it.stands))
      == [(7, true)]
  })
}

test "a firm that isn't shown a request can't find out its note by guessing" {
  play(() => {
    (Cast { spot, cy, .. }, id) = indoor_job()
    set_stock(cy, spot, 0)
    guess = offering(id, 1, seen: each(indoors, outdoors))
    expect cy.post_call(guess).body == cy.post_call(offering("unknown", 1)).body
  })
}

test "a lender can see where its lights are going once the request is filled" with test_tabs {
  play(() => {
    (Cast { ann, bo, .. }, id) = indoor_job()
    bo.open_tab("/").click("Offer")
    ann.send(accepting(ann, id, "Beam", 10))
    expect bo.open_tab("/loans").has_text(css("tbody"), indoors)

    _ = ann.send(amending(ann, id, note: outdoors))
    for member in [ann, bo] {
      expect member.open_tab("/loans").texts(css(".agreed")) == ["Request's note: {indoors}"]
    }
  })
}

// ## Confirming

test "a lender sees both notes and confirms, and the loan has the new one" with test_tabs {
  play(() => {
    (Cast { ann, bo, .. }, id) = indoor_job()
    tab = bo.open_tab("/")
    tab.type("Terms", "£20 a day")
    tab.click("Offer")
    _ = ann.send(amending(ann, id, note: outdoors))
    expect becomes_true(15s, () => tab.is_visible("On hold, since the note has changed"))
    expect tab.texts(css(".notes dt")) == ["The note that you offered on", "The note now"]
    expect tab.texts(css(".notes dd")) == ["Indoors, Leeds Grand", "Outdoors, Whitby beach"]

    tab.click("Confirm")
    expect tab.is_visible("Waiting for Apex") and tab.count(css(".notes")) == 0
    ann.open_tab("/requests/{id}").click("Accept from Beam")
    for member in [ann, bo] {
      loan_list = member.open_tab("/loans")
      expect loan_list.is_visible("10 × Spot")
      expect loan_list.texts(css(".agreed"))
        == ["Request's note: Outdoors, Whitby beach", "Lender's terms: £20 a day"]
    }
  })
}

test "each loan keeps the note that it was agreed on, also after a restart" with test_tabs {
  play(() => {
    (Cast { ann, bo, cy, .. }, id) = indoor_job()
    bo.send(offering(id, 6, seen: indoors))
    cy.send(offering(id, 4, seen: indoors))
    ann.send(accepting(ann, id, "Beam", 6))
    _ = ann.send(amending(ann, id, note: "Outdoors"))
    cy.open_tab("/").click("Confirm")
    ann.send(accepting(ann, id, "Cue", 4))
    if each(false, true) {
      kill()
      start([])
    }

    (first, second): (Text, Text) = ("Request's note: {indoors}", "Request's note: Outdoors")
    expect bo.open_tab("/loans").texts(css(".agreed")) == [first]
    expect cy.open_tab("/loans").texts(css(".agreed")) == [second]
    expect ann.open_tab("/loans").texts(css(".agreed")) == [first, second]
    expect ann.open_tab("/requests/{id}").texts(css(".agreed")) == [first, second]
  })
}

test "confirming has the limits of any offer, and the lender can withdraw instead" with test_tabs {
  play(() => {
    (Cast { spot, ann, bo, .. }, id) = indoor_job()
    bo.send(offering(id, 10, seen: indoors))
    _ = ann.send(amending(ann, id, note: ""))
    tab = bo.open_tab("/")
    expect tab.texts(css(".notes dd")) == ["Indoors, Leeds Grand", "No note"]
    tab.set_network(:late_request(2s))
    tab.click("Confirm")
    reason = each("You can only spare 9", "They only need 8 more.", "Read the new one")
    match reason {
      "You can only spare 9" => set_stock(bo, spot, 9)
      "They only need 8 more." => _ = ann.send(amending(ann, id, quantity: 8))
      else => _ = ann.send(amending(ann, id, note: outdoors))
    }

    expect becomes_true(15s, () => tab.has_text(css("body"), reason))
    expect offer_states(bo) == [:on_hold]
    tab.click("Withdraw")
    expect offer_states(bo).is_empty()
  })
}
