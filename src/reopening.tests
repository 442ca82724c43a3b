// An offer on a filled request can still become a loan, so its lender has to know.
import test_tabs
import server/scenarios { Checkpoint, TestClient, last_as_reply }
import ./account
import ./loans
import ./main { play }
import ./rows { Note, Quantity }
import ./helpers/accounts { admit_firm, colleague, suspend_firm }
import ./helpers/casts { Cast, posted_need, stocked_firm }
import ./helpers/deals {
  accepting, amending, close_request, decline_offer, first_loan, lend, offering,
}
import ./helpers/in_march { wait_until }
import ./helpers/shelves { set_stock }
import ./helpers/watching { inbox, quiet_checkpoint, texts_at }

with scenarios

const may_come_back =
  "Your offer can still be accepted if the request opens again, unless you withdraw it."

const open_again = "Apex's request for Spot, Mar 10 to Mar 12, 2027 is open again, and your offer of 4 is still on it."

const confirm_it = "Apex has changed its note since you offered 4 × Spot, Mar 10 to Mar 12, 2027."

// Cue has offered 4, and Beam has then lent all 10.
fn filled_need() -> (Cast, Text) {
  (cast, id) = posted_need()
  cast.cy.send(offering(id, 4))
  lend(cast.bo, cast.ann, id, 10)
  (cast, id)
}

// Cancels the member's first loan, and gives a checkpoint from just before.
fn cancel_by(member: TestClient) -> Checkpoint {
  since = quiet_checkpoint()
  member.send(Server.loans.cancel(first_loan(member).id))
  since
}

test "a lender's board says that its offer may come back, while the request is filled"
    with test_tabs {
  play(() => {
    (Cast { spot, ann, bo, cy }, id) = posted_need()
    di = stocked_firm("di", "Dim", spot, 20)
    cy.send(offering(id, 4))
    di.send(offering(id, 2))
    decline_offer(ann, id, "Dim")
    expect not cy.open_tab("/").is_visible(may_come_back)
    lend(bo, ann, id, 10)
    expect cy.open_tab("/").is_visible(may_come_back)
    expect not di.open_tab("/").is_visible(may_come_back)
    close_request(ann, id)
    expect not cy.open_tab("/").is_visible(may_come_back)
  })
}

test "a cancellation that opens a request again is mailed to those with an offer on it" {
  play(() => {
    (Cast { spot, ann, bo, cy }, id) = posted_need()
    di = stocked_firm("di", "Dim", spot, 20)
    _ = colleague(cy, "ed")
    cy.send(offering(id, 4))
    di.send(offering(id, 2))
    decline_offer(ann, id, "Dim")
    lend(bo, ann, id, 10)
    wait_until(9)
    since = cancel_by(if each(true, false) { bo } else { copy ann })
    for name in ["cy", "ed"] { expect inbox(since, name) == [open_again] }
    expect inbox(since, "di").is_empty()
    body = last_as_reply(since.outgoing_calls("MAIL cy@example.com")).body
    expect not body.contains("Beam") and body.lines()[2].ends_with(" https://app.example")
    ann.send(accepting(ann, id, "Cue", 4))
  })
}

test "a lender whose offer is on hold over the note is asked to confirm instead" with test_tabs {
  play(() => {
    (Cast { ann, bo, cy, .. }, id) = filled_need()
    since = quiet_checkpoint()
    _ = ann.send(amending(ann, id, note: "Outdoors"))
    expect inbox(since, "cy").is_empty()
    expect inbox(cancel_by(bo), "cy") == [confirm_it]
    expect ann.send(accepting(ann, id, "Cue", 4)) fails e and e.message.contains("has to confirm")
    cy.open_tab("/").click("Confirm")
    ann.send(accepting(ann, id, "Cue", 4))
  })
}

test "raising a filled need sends one mail, and raising an open one sends none" {
  play(() => {
    (Cast { spot, ann, bo, cy }, id) = posted_need()
    di = stocked_firm("di", "Dim", spot, 20)
    for lender in [cy, copy di] { lender.send(offering(id, 4)) }
    di.send(Server.account.set_wants_mail(false))
    lend(bo, ann, id, 10)
    (while_filled, note) = (each(Note(""), "Outdoors", "Indoors"), each(Note(""), "Outdoors"))
    _ = ann.send(amending(ann, id, note: while_filled))
    since = quiet_checkpoint()
    for quantity in [Quantity(12), 14] {
      _ = ann.send(amending(ann, id, quantity, note))
      expect inbox(since, "cy") == [if note == "" { open_again } else { confirm_it }]
    }

    for name in ["ann", "bo", "di"] { expect inbox(since, name).is_empty() }
  })
}

test "nobody is told of a request that's closed or was already open, or if either is suspended" {
  play(() => {
    (Cast { ann, bo, .. }, id) = filled_need()
    match each("closed", "open", "Apex", "Cue") {
      "closed" => close_request(ann, id)
      "open" => _ = ann.send(amending(ann, id, quantity: 11))
      firm => suspend_firm(firm)
    }

    expect inbox(cancel_by(bo), "cy").is_empty()
  })
}

// Otherwise it would miss the news, and its offer could be accepted once it had the lights again.
test "a lender is told even if it can't spare its offer just then" {
  play(() => {
    (Cast { spot, bo, cy, .. }, _) = filled_need()
    set_stock(cy, spot, 0)
    expect inbox(cancel_by(bo), "cy") == [open_again]
  })
}

test "a suspended lender is mailed once about a new note, and is shown that once it's readmitted"
    with test_tabs {
  play(() => {
    (Cast { ann, cy, .. }, id) = filled_need()
    suspend_firm("Cue")
    since = quiet_checkpoint()
    _ = ann.send(amending(ann, id, quantity: 12, note: "Outdoors"))
    expect inbox(since, "cy") == [confirm_it]
    expect texts_at(cy, "/", ".offer .status") == ["On hold while a firm is suspended"]

    readmitted = quiet_checkpoint()
    admit_firm("Cue")
    expect texts_at(cy, "/", ".offer .status") == ["On hold, since the note has changed"]
    for name in ["ann", "bo", "cy"] { expect inbox(readmitted, name).is_empty() }
  })
}
