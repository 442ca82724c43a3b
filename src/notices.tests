import test_tabs
import time
import server/scenarios { checkpoint, last_as_reply, wait }
import ../share/dates { Dates, Day }
import ./account
import ./colleagues
import ./loans
import ./main { play }
import ./people
import ./reminders
import ./helpers/accounts { ask_to_join_firm, colleague, id_of_colleague, joined, signed_in }
import ./helpers/casts {
  Cast, agreed_loan, filled_and_sent, indoor_job, indoors, outdoors, three_firms,
}
import ./helpers/deals {
  accepting, amending, ask, decline_offer, first_loan, first_request, lend, offer_states, offering,
}
import ./helpers/in_march { days, wait_until }
import ./helpers/sent_loans {
  agreeing, checking_in, declining, keeping, sending, withdrawing, writing_off,
}
import ./helpers/shelves { book }
import ./helpers/watching { inbox, quiet_checkpoint }

with scenarios

test "a need is mailed only to the people of the firms that can help" {
  play(() => {
    Cast { spot, ann, bo, cy } = three_firms()
    _ = colleague(bo, "di")
    _ = colleague(bo, "flo")
    _ = signed_in("admin").send(Server.people.set_disabled(id_of_colleague(bo, "flo"), true))
    ask_to_join_firm(joined("ed"), "Beam")
    book(cy, spot, 8, days(13, 13))
    since = checkpoint()
    _ = ask(ann, spot, 16, days(10, 12))
    for name in ["bo", "di"] {
      expect inbox(since, name) == ["Apex needs 16 × Spot, Mar 10 to Mar 12, 2027."]
    }

    for name in ["ann", "cy", "ed", "flo"] { expect inbox(since, name).is_empty() }
  })
}

test "a need that runs into another year is mailed with both years" {
  play(() => {
    Cast { spot, ann, .. } = three_firms(cue_owns: 20)
    first: Day = time.Date.of(2027, 12, 30) else never
    since = checkpoint()
    _ = ask(ann, spot, 10, Dates { first, last: first.plus_days(3) else never })
    for name in ["bo", "cy"] {
      expect inbox(since, name) == ["Apex needs 10 × Spot, Dec 30, 2027 to Jan 2, 2028."]
    }
  })
}

test "mail about an extended loan has the loan's dates, and not the request's" {
  play(() => {
    Cast { ann, bo, .. } = filled_and_sent()
    ann.send(keeping(ann, 15))
    bo.send(agreeing(bo))
    since = quiet_checkpoint()
    bo.send(checking_in(bo, 4))
    expect inbox(since, "ann") == ["Beam has checked in 4 × Spot, Mar 10 to Mar 15, 2027."]
  })
}

test "an offer, its acceptance and a cancellation are each mailed to the other firm" {
  play(() => {
    Cast { spot, ann, bo, .. } = three_firms()
    id = ask(ann, spot, 16, days(10, 10))
    wait(20s)
    since = checkpoint()
    bo.send(offering(id, 12))
    expect inbox(since, "ann") == ["Beam offers 12 × Spot, Mar 10, 2027."]
    expect last_as_reply(since.outgoing_calls("MAIL")).body
      .contains("https://app.example/requests/{id}")

    ann.send(accepting(ann, id, "Beam", 9))
    expect inbox(since, "bo") == ["Apex has accepted 9 × Spot, Mar 10, 2027."]
    bo.send(Server.loans.cancel(first_loan(bo).id))
    expect inbox(since, "ann")[1] == "Beam has canceled the loan of 9 × Spot, Mar 10, 2027."
    expect inbox(since, "cy").is_empty()
  })
}

test "someone who has left a firm gets none of its mail, even once they've joined another" {
  play(() => {
    Cast { spot, ann, bo, cy } = three_firms()
    (di, id) = (colleague(ann, "di"), ask(ann, spot, 16, days(10, 12)))
    ann.send(Server.colleagues.remove(id_of_colleague(ann, "di")))
    ask_to_join_firm(di, "Cue")
    cy.send(Server.colleagues.let_in(id_of_colleague(cy, "di")))
    since = checkpoint()
    bo.send(offering(id, 12))
    expect inbox(since, "ann").size == 1 and inbox(since, "di").is_empty()
  })
}

test "someone who turns mail off gets none" with test_tabs {
  play(() => {
    Cast { spot, ann, bo, .. } = three_firms()
    bo.open_tab("/account").click("Email me about needs we can help with, offers and loans")
    since = checkpoint()
    _ = ask(ann, spot, 16, days(10, 12))
    expect inbox(since, "bo").is_empty() and inbox(since, "cy").size == 1
  })
}

// ## A change of note

test "a lender's people are mailed when its offer is put on hold, and the asker when it confirms"
    with test_tabs {
  play(() => {
    (Cast { ann, bo, .. }, id) = indoor_job()
    _ = colleague(bo, "di")
    colleague(bo, "ed").send(Server.account.set_wants_mail(false))
    bo.send(offering(id, 10, seen: indoors))
    since = quiet_checkpoint()
    _ = ann.send(amending(ann, id, note: outdoors))
    for name in ["bo", "di"] {
      expect inbox(since, name)
        == ["Apex has changed its note since you offered 10 × Spot, Mar 10 to Mar 12, 2027."]
    }

    for name in ["ann", "cy", "ed"] { expect inbox(since, name).is_empty() }
    bo.open_tab("/").click("Confirm")
    expect inbox(since, "ann") == ["Beam offers 10 × Spot, Mar 10 to Mar 12, 2027."]
  })
}

test "only a change that puts an offer on hold is mailed, and a declined one stays declined" {
  play(() => {
    (Cast { ann, bo, cy, .. }, id) = indoor_job()
    bo.send(offering(id, 10, seen: indoors))
    cy.send(offering(id, 4, seen: indoors))
    decline_offer(ann, id, "Cue")
    since = quiet_checkpoint()
    _ = ann.send(amending(ann, id, quantity: 12))
    expect inbox(since, "bo").is_empty()
    for (note, mails) in [(outdoors, 1), (rows.Note(""), 1), (indoors, 1), (outdoors, 2)] {
      _ = ann.send(amending(ann, id, note: note))
      expect inbox(since, "bo").size == mails
    }

    expect inbox(since, "cy").is_empty() and offer_states(cy) == [:declined]
  })
}

test "a change of note is only mailed if it leaves the request open" {
  play(() => {
    (Cast { ann, bo, cy, .. }, id) = indoor_job()
    cy.send(offering(id, 4, seen: indoors))
    lent = each(rows.Quantity(6), 10)
    lend(bo, ann, id, lent)
    since = quiet_checkpoint()
    needed = each(lent, 12)
    _ = ann.send(amending(ann, id, quantity: needed, note: outdoors))
    expect inbox(since, "cy").size == if needed == 12 { 1 } else { 0 }
  })
}

// ## Every event

// Checks the whole of the one mail that this person gets when the step is taken.
fn check_letter(name: Str, subject: Str, advice: Str, path: Str, step: fn()) {
  since = quiet_checkpoint()
  step()
  expect inbox(since, name).size == 1
  expect last_as_reply(since.outgoing_calls("MAIL {name}@example.com")).body.lines() == [
    "{subject}.",
    "",
    "{advice} https://app.example{path}",
    "",
    "You can turn these emails off at https://app.example/account",
  ]
}

const spots = "Spot, Mar 10 to Mar 12, 2027"

test "each mail about a request says what happened, what to do and where" {
  play(() => {
    Cast { spot, ann, bo, cy } = three_firms()
    to_offer = "You have some free. To make an offer, go to"
    check_letter("bo", "Apex needs 6 × {spots}", to_offer, "", () => {
      _ = ask(ann, spot, 6, days(10, 12))
    })

    id = first_request(ann)
    check_letter("bo", "Reminder: Apex needs 6 × {spots}", to_offer, "", () => {
      ann.send(Server.reminders.remind(id))
    })

    to_decide = "To accept or decline, go to"
    check_letter("ann", "Cue offers 4 × {spots}", to_decide, "/requests/{id}", () => {
      cy.send(offering(id, 4))
    })

    check_letter("bo", "Apex has accepted 6 × {spots}", "The loan is agreed. See", "/loans", () => {
      lend(bo, ann, id, 6)
    })

    check_letter(
      "cy",
      "Apex's request for {spots} is open again, and your offer of 4 is still on it",
      "They can accept it unless you withdraw it. To see it, go to",
      "",
      () => { _ = ann.send(amending(ann, id, quantity: 10)) },
    )
    check_letter(
      "cy",
      "Apex has changed its note since you offered 4 × {spots}",
      "That has put your offer on hold. To read both notes, and confirm or withdraw it, go to",
      "",
      () => { _ = ann.send(amending(ann, id, note: outdoors)) },
    )
    check_letter("ann", "Beam has canceled the loan of 6 × {spots}", "See", "/loans", () => {
      bo.send(Server.loans.cancel(first_loan(bo).id))
    })
  })
}

test "each mail about a sent loan says what happened, what to do and where" {
  play(() => {
    Cast { ann, bo, .. } = agreed_loan()
    wait_until(9)
    check_letter("ann", "Beam has sent 10 × {spots}", "See", "/loans", () => bo.send(sending(bo)))
    check_letter("ann", "Beam has checked in 2 × {spots}", "See", "/loans", () => {
      bo.send(checking_in(bo, 2))
    })

    check_letter("ann", "Beam has written off 1 × {spots}", "See", "/loans", () => {
      bo.send(writing_off(bo, 1))
    })

    kept = "7 × Spot until Mar 15, 2027"
    check_letter("bo", "Apex asks to keep {kept}", "To agree or decline, go to", "/loans", () => {
      ann.send(keeping(ann, 15))
    })

    (name, subject, advice, member, answer) = each(
      ("bo", "Apex no longer asks to keep", "See", ann, withdrawing(ann, 15)),
      ("ann", "Beam has declined to lend", "The loan's dates stand. See", bo, declining(bo, 15)),
      ("ann", "Beam has agreed to lend", "The loan is extended. See", bo, agreeing(bo)),
    )
    check_letter(name, "{subject} {kept}", advice, "/loans", () => member.send(answer))
  })
}

test "mail that an earlier build has queued still opens" {
  (saved, event) = each(
    (`{"need":20878}`, Event.need(20_878)),
    (`{"note_changed":4}`, :on_hold(4)),
    (
      `{"asked":{"quantity":7,"last_day":20892}}`,
      :asked(Extension { quantity: 7, last_day: 20_892 }),
    ),
  )
  expect json.decode_saved<Event>(saved) == event
}
