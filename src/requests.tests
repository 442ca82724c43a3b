import test_tabs { css }
import server/scenarios { wait }
import ./loans
import ./main { play, play_in }
import ./reminders
import ./helpers/accounts { admit_firm, founder, suspend_firm }
import ./helpers/casts { Cast, posted_need }
import ./helpers/deals {
  accepting, amending, ask, close_request, first_loan, lend, offering, posting,
}
import ./helpers/in_march { days }
import ./helpers/shelves { add_type, retire_type }
import ./helpers/watching { texts_at }

with scenarios

test "a firm posts a need, changes it and closes it" with test_tabs {
  play(() => {
    (_, tab) = (add_type("Spot"), founder("ann", "Apex").open_tab("/requests"))
    tab.click("Post a need")
    tab.type("Equipment", "Spot")
    tab.type("How many", "16")
    tab.type("First day", "2027-03-10")
    tab.type("Last day", "2027-03-14")
    tab.click("Post the request")
    expect tab.texts(css("hgroup > *"))
      == ["16 × Spot", "Wed, Mar 10 – Sun, Mar 14. Travels on Mar 9 and Mar 15."]

    tab.click("Change")
    tab.type("How many", "18")
    tab.click("Save")
    expect tab.texts(css(".stats dd")) == ["18", "0", "18", "Open"]
    tab.click("Close request")
    tab.click("Close it")
    expect tab.is_visible("Closed") and not tab.is_visible("Change")

    tab.click("Requests")
    expect tab.is_visible("There are no requests here.")
    tab.click("Past")
    expect tab.texts(css("tbody td")) == ["Spot", "Wed, Mar 10 – Sun, Mar 14", "0 of 18", "Closed"]
  })
}

test "a request can start tomorrow but not today, and runs out after its transport day" {
  play(() => {
    (spot, ann) = (add_type("Spot"), founder("ann", "Apex"))
    expect ann.send(posting(spot, 4, days(1, 3))) fails e and e.message.contains("start tomorrow")
    id = ask(ann, spot, 4, days(2, 3))
    wait(14h)
    expect ann.send(Server.requests.one(id)).status == :open
    wait(1h)
    expect ann.send(Server.requests.one(id)).status == :expired
    expect ann.send(amending(ann, id, quantity: 5)) fails e
      and e.message.starts_with("That request is over.")
  })
}

test "a partner can't open, change or close a request as its own" {
  play(() => {
    (spot, ann, bo) = (add_type("Spot"), founder("ann", "Apex"), founder("bo", "Beam"))
    id = ask(ann, spot, 4, days(10, 12))
    closing = Server.requests.close(Seen.of(ann.send(Server.requests.one(id))))
    expect bo.send(Server.requests.one(id)) fails e and e.kind is :not_found
    expect bo.send(amending(ann, id, quantity: 5)) fails e and e.kind is :not_found
    expect bo.send(closing) fails e and e.kind is :not_found
  })
}

test "a suspended firm can't ask, and nobody can ask for a retired type" {
  play(() => {
    (spot, ann) = (add_type("Spot"), founder("ann", "Apex"))
    suspend_firm("Apex")
    expect ann.send(posting(spot, 4, days(10, 12))) fails e and e.message.contains("suspended")

    admit_firm("Apex")
    retire_type(spot)
    expect ann.send(posting(spot, 4, days(10, 12))) fails e and e.message.contains("retired")
  })
}

test "tomorrow is the board's tomorrow, and not UTC's" {
  play_in("PST8", () => {
    (spot, ann) = (add_type("Spot"), founder("ann", "Apex"))
    wait(22h)  // It's 07:00 on March 2 in UTC, and still March 1 on the board.
    _ = ask(ann, spot, 4, days(2, 3))
    wait(1h)
    expect ann.send(posting(spot, 4, days(2, 3))) fails e and e.message.contains("start tomorrow")
  })
}

test "a filled request that's closed counts as filled until a loan is canceled" with test_tabs {
  play(() => {
    (Cast { ann, bo, cy, .. }, id) = posted_need()
    cy.send(offering(id, 4))
    (accept, remind) = (accepting(ann, id, "Cue", 4), Server.reminders.remind(id))
    lend(bo, ann, id, 10)
    for is_closed in [false, true] {
      if is_closed { close_request(ann, id) }
      expect texts_at(ann, "/requests/{id}", ".standing") == ["Filled"]
      expect ann.send(accept) fails e and e.message == "This request has just been filled."
      expect ann.send(remind) fails e and e.message == "This request has been filled."
    }

    expect texts_at(cy, "/", ".offer .status") == ["The request is closed"]
    bo.send(Server.loans.cancel(first_loan(bo).id))
    expect texts_at(ann, "/requests/{id}", ".standing") == ["Closed"]
    for call in [accept, remind] {
      expect ann.send(call) fails e and e.message == "This request has been closed."
    }
  })
}
