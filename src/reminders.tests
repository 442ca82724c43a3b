import calls { ExportCall }
import test_tabs { css }
import server/scenarios { Checkpoint, TestClient, becomes_true, kill, last_as_reply, start, wait }
import ./account
import ./firms
import ./loans
import ./main { play, play_in }
import ./helpers/accounts {
  admit_firm, ask_to_join_firm, colleague, details_of, joined, signed_in, suspend_firm,
}
import ./helpers/casts { Cast, posted_need, stocked_firm }
import ./helpers/deals {
  amending, ask, close_request, decline_offer, first_loan, lend, offering, withdraw_offer,
}
import ./helpers/in_march { days, march, wait_until }
import ./helpers/races { race, went_through }
import ./helpers/shelves { book, set_stock }
import ./helpers/watching { inbox, quiet_checkpoint }

with scenarios

// Apex's need, with a third partner to count. Di is at Dim, which also owns 20.
fn three_partners() -> (Cast, Text) {
  (cast, id) = posted_need()
  _ = stocked_firm("di", "Dim", cast.spot, 20)
  (cast, id)
}

fn reminding(id: Str) -> ExportCall<()> { Server.reminders.remind(id) }

// The day of March of the last reminder, and how many partners it was for.
fn last_shown(asker: TestClient, id: Str) -> (Int, Int)? {
  found = try asker.send(Server.reminders.last(id))
  (found.day - march(1).day_number() + 1, found.partner_count)
}

// Checks that these people have had one reminder each, for this many spots, and the rest no mail.
fn check_reminded(since: Checkpoint, names: [Str], needed: Int) {
  reminder = "Reminder: Apex needs {needed} × Spot, Mar 10 to Mar 12, 2027."
  for name in ["ann", "bo", "cy", "di"] {
    expect inbox(since, name) == if names.has(name) { [reminder] } else { [] }
  }
}

test "a reminder tells the partners that haven't answered how many are still needed" {
  play(() => {
    (Cast { ann, bo, .. }, id) = three_partners()
    expect last_shown(ann, id) is none
    lend(bo, ann, id, 4)
    since = quiet_checkpoint()
    ann.send(reminding(id))
    check_reminded(since, ["cy", "di"], 6)
    expect last_as_reply(since.outgoing_calls("MAIL")).body
      .lines()
      .has("You have some free. To make an offer, go to https://app.example")

    expect last_shown(ann, id) == (1, 2)
    kill()
    start([])
    expect last_shown(ann, id) == (1, 2)
    expect ann.send(reminding(id)) fails e and e.message.contains("already had its reminder")
  })
}

test "of two reminders at once, one is refused and each partner is mailed once" {
  play(() => {
    (Cast { ann, .. }, id) = three_partners()
    other = if each(true, false) { copy ann } else { colleague(ann, "ed") }
    since = quiet_checkpoint()
    race(ann.new_call(reminding(id)), other.new_call(reminding(id)), replies => {
      expect replies.count(went_through) == 1
      check_reminded(since, ["bo", "cy", "di"], 10)
    })
  })
}

test "each request has one reminder a day, even if it's changed" {
  play(() => {
    (Cast { spot, ann, .. }, id) = three_partners()
    ann.send(reminding(id))
    _ = ann.send(amending(ann, id, quantity: 12))
    expect ann.send(reminding(id)) fails e and e.message.contains("already had its reminder")

    second = ask(ann, spot, 1, days(20, 20))
    earlier = quiet_checkpoint()
    ann.send(reminding(second))
    expect inbox(earlier, "bo") == ["Reminder: Apex needs 1 × Spot, Mar 20, 2027."]

    wait_until(2)
    since = quiet_checkpoint()
    ann.send(reminding(id))
    check_reminded(since, ["bo", "cy", "di"], 12)
    expect last_shown(ann, id) == (2, 3) and last_shown(ann, second) == (1, 3)
  })
}

test "a reminder's day is the board's, and not UTC's or 24 hours" {
  play_in("PST8", () => {
    (Cast { ann, .. }, id) = three_partners()
    wait(12h)
    ann.send(reminding(id))
    wait(10h)  // It's 07:00 on March 2 in UTC, and still March 1 on the board.
    expect ann.send(reminding(id)) fails e and e.message.contains("already had its reminder")
    wait(1h)
    ann.send(reminding(id))
    expect last_shown(ann, id) == (2, 3)
  })
}

test "a declined offer is an answer and a withdrawn one isn't, and mail that's off is counted" {
  play(() => {
    (Cast { ann, bo, cy, .. }, id) = three_partners()
    di = signed_in("di")
    bo.send(offering(id, 4))
    decline_offer(ann, id, "Beam")
    cy.send(offering(id, 3))
    withdraw_offer(cy, id)
    di.send(Server.account.set_wants_mail(false))
    since = quiet_checkpoint()
    ann.send(reminding(id))
    check_reminded(since, ["cy"], 10)
    expect last_shown(ann, id) == (1, 2)
  })
}

test "a canceled loan is an answer, and a request that's filled or too late has no reminder" {
  play(() => {
    (Cast { ann, bo, .. }, id) = three_partners()
    lend(bo, ann, id, 10)
    expect ann.send(reminding(id)) fails e and e.message == "This request has been filled."

    wait_until(8)
    bo.send(Server.loans.cancel(first_loan(bo).id))
    for day in [8, 9] {
      wait_until(day)
      since = quiet_checkpoint()
      ann.send(reminding(id))
      check_reminded(since, ["cy", "di"], 10)
    }

    wait_until(10)
    expect ann.send(reminding(id)) fails e and e.message.starts_with("It's too late")
    expect last_shown(ann, id) == (9, 2)
  })
}

test "a reminder is refused if every partner has answered, which doesn't use up the day" {
  play(() => {
    (Cast { ann, bo, cy, .. }, id) = three_partners()
    di = signed_in("di")
    for partner in [bo, cy, copy di] { partner.send(offering(id, 2)) }
    since = quiet_checkpoint()
    expect ann.send(reminding(id)) fails e and e.message.starts_with("Every partner has answered")
    check_reminded(since, [], 10)
    expect last_shown(ann, id) is none

    withdraw_offer(di, id)
    ann.send(reminding(id))
    check_reminded(since, ["di"], 10)
    expect last_shown(ann, id) == (1, 1)
  })
}

test "only an admitted asker reminds, only admitted partners, and not once it has closed" {
  play(() => {
    (Cast { ann, bo, .. }, id) = three_partners()
    (admin, asking) = (signed_in("admin"), joined("ed"))
    ask_to_join_firm(asking, "Apex")
    joined("flo").send(Server.firms.register(details_of("Flood")))
    expect bo.send(reminding(id)) fails e and e.kind is :not_found
    for outsider in [copy admin, asking] {
      expect outsider.send(reminding(id)) fails e and e.kind is :forbidden
    }

    suspend_firm("Dim")
    since = quiet_checkpoint()
    ann.send(reminding(id))
    check_reminded(since, ["bo", "cy"], 10)
    expect last_shown(ann, id) == (1, 2)
    expect last_shown(bo, id) fails e and e.kind is :not_found

    wait_until(2)
    suspend_firm("Apex")
    expect ann.send(reminding(id)) fails e and e.message.contains("suspended your firm")
    expect last_shown(ann, id) == (1, 2)
    admit_firm("Apex")
    close_request(ann, id)
    expect ann.send(reminding(id)) fails e and e.message == "This request has been closed."
  })
}

test "a partner that can spare none isn't mailed, though it's counted" {
  play(() => {
    (Cast { spot, ann, bo, cy }, id) = three_partners()
    di = signed_in("di")
    set_stock(bo, spot, 0)
    book(cy, spot, 20, days(13, 13))
    book(di, spot, 20, days(9, 9))
    since = quiet_checkpoint()
    ann.send(reminding(id))
    check_reminded(since, [], 10)
    expect last_shown(ann, id) == (1, 3)

    set_stock(bo, spot, 1)
    wait_until(2)
    ann.send(reminding(id))
    check_reminded(since, ["bo"], 10)
    expect last_shown(ann, id) == (2, 3)
  })
}

// ## The request's page

test "the page shows the asker's people the last reminder, and says why another is refused"
    with test_tabs {
  play(() => {
    (Cast { ann, bo, cy, .. }, id) = three_partners()
    lend(bo, ann, id, 4)
    (tab, colleagues_tab) =
      (ann.open_tab("/requests/{id}"), colleague(ann, "ed").open_tab("/requests/{id}"))
    expect tab.count(css(".reminder")) == 0
    since = quiet_checkpoint()
    colleagues_tab.click("Remind partners")
    expect colleagues_tab.is_visible("Last reminder: Mon, Mar 1, for 2 partners")
    expect becomes_true(15s, () => tab.is_visible("Last reminder: Mon, Mar 1, for 2 partners"))
    tab.click("Remind partners")
    expect tab.screen().contains("This request has already had its reminder for today.")
    check_reminded(since, ["cy", "di"], 6)
    colleagues_tab.close()
    tab.close()

    kill()
    start([])
    cy.send(offering(id, 1))
    wait_until(2)
    next_day = ann.open_tab("/requests/{id}")
    expect next_day.is_visible("Last reminder: Mon, Mar 1, for 2 partners")
    next_day.click("Remind partners")
    expect next_day.is_visible("Last reminder: Tue, Mar 2, for 1 partner")
  })
}

test "a request that's no longer open has no button, and still shows its last reminder"
    with test_tabs {
  play(() => {
    (Cast { ann, bo, .. }, id) = three_partners()
    ann.send(reminding(id))
    match each("filled", "closed", "late") {
      "filled" => lend(bo, ann, id, 10)
      "closed" => close_request(ann, id)
      else => wait_until(10)
    }

    tab = ann.open_tab("/requests/{id}")
    expect tab.is_visible("Last reminder: Mon, Mar 1, for 3 partners")
    expect not tab.is_visible("Remind partners")
  })
}
