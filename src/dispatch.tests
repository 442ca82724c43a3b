import test_tabs { css }
import server/scenarios { kill, start, wait }
import ../share/dates { Dates, Day }
import ./borrowing
import ./loans
import ./main { play, play_in }
import ./planning
import ./helpers/accounts { colleague, signed_in, suspend_firm }
import ./helpers/casts { Cast, agreed_loan, filled_and_sent, sent_loan }
import ./helpers/deals {
  accepting, ask, filled, first_loan, first_request, lend, offer_states, offering, past_loan,
  spares,
}
import ./helpers/in_march { days, march, wait_until }
import ./helpers/races { race, went_through }
import ./helpers/sent_loans { checking_in, sending, shown, writing_off }
import ./helpers/shelves { figures, owned_by, set_stock }
import ./helpers/watching {
  inbox, late_shown, quiet_checkpoint, shortfalls_shown, status_shown, texts_at,
}

with scenarios

// ## Sending

test "only the lender marks a loan as sent, once, and then nobody can cancel it" with test_tabs {
  play(() => {
    Cast { ann, bo, cy, .. } = agreed_loan()
    wait_until(8)
    expect bo.send(sending(bo)) fails e and e.message.contains("before its first transport day")
    expect bo.send(checking_in(bo, 1)) fails e and e.message.contains("hasn't been marked as sent")
    expect texts_at(bo, "/loans", ".steps button") == ["Cancel"]

    wait_until(9)
    call = sending(bo)
    expect ann.send(call) fails e and e.message == "Only the lender can do that."
    expect cy.send(call) fails e and e.kind is :not_found
    expect signed_in("admin").send(call) fails e and e.kind is :forbidden
    expect ann.open_tab("/loans").texts(css(".steps button")) == ["Cancel"]

    (since, tab) = (quiet_checkpoint(), bo.open_tab("/loans"))
    tab.click("Mark as sent: Spot with Apex")
    tab.click("They're sent")
    expect inbox(since, "ann") == ["Beam has sent 10 × Spot, Mar 10 to Mar 12, 2027."]
    expect inbox(since, "bo").is_empty() and inbox(since, "cy").is_empty()
    expect bo.send(sending(bo)) fails e and e.message.contains("already been marked")
    for member in [ann, bo] {
      expect member.send(Server.loans.cancel(first_loan(member).id)) fails e
        and e.message == "That loan has been sent, so it can't be canceled."
      page = member.open_tab("/loans")
      expect status_shown(page)[..2] == ["Travels today", "Sent on Mar 9"]
      expect page.count(css(".steps button", text: "Cancel")) == 0
    }
  })
}

test "a loan can be marked as sent up to its return day, unless it's canceled" {
  play(() => {
    Cast { ann, bo, .. } = agreed_loan()
    is_canceled = each(false, true)
    if is_canceled { ann.send(Server.loans.cancel(first_loan(ann).id)) }
    wait_until(13)
    if is_canceled {
      expect bo.send(sending(bo)) fails e and e.message == "That loan has been canceled."
    } else {
      bo.send(sending(bo))
      expect first_loan(ann).tracking.sent_on == march(13).day_number()
    }
  })
}

test "a suspended lender can mark a loan as sent" {
  play(() => {
    Cast { bo, .. } = agreed_loan()
    suspend_firm("Beam")
    wait_until(9)
    bo.send(sending(bo))
  })
}

test "of a mark and a cancellation that come at once, exactly one goes through" {
  play(() => {
    Cast { ann, bo, .. } = agreed_loan()
    wait_until(9)
    canceling = Server.loans.cancel(first_loan(ann).id)
    race(bo.new_call(sending(bo)), ann.new_call(canceling), replies => {
      loan = first_loan(bo)
      expect replies.count(went_through) == 1
      expect (loan.tracking.sent_on is not none) == went_through(replies[0])
      expect (loan.stage == :canceled_by_them) == went_through(replies[1])
    })
  })
}

test "a loan that nobody marks goes by its dates" with test_tabs {
  play(() => {
    Cast { ann, bo, .. } = agreed_loan()
    wait_until(11)
    for call in [checking_in(bo, 1), writing_off(bo, 1)] {
      expect bo.send(call) fails e and e.message.contains("hasn't been marked as sent")
    }

    wait_until(14)
    expect past_loan(ann).stage == :finished and past_loan(bo).stage == :finished
    expect bo.send(Server.dispatch.mark_sent(Seen.of(past_loan(bo).tracking))) fails e
      and e.message.contains("return day has passed")
    expect spares(bo) == [17] and late_shown(bo).is_empty()
  })
}

// ## Checking in

test "a sent loan is finished and past once all of it is checked in, even early" with test_tabs {
  play(() => {
    Cast { ann, bo, .. } = sent_loan()
    wait_until(each(9, 13))
    bo.send(checking_in(bo, 10))
    for member in [ann, bo] {
      expect member.send(Server.loans.list(false)).is_empty()
      expect member.open_tab("/").is_visible("No loan is due to travel.")
      tab = member.open_tab("/loans?past=true")
      expect status_shown(tab) == ["Finished", "Sent on Mar 9", "0 out · 10 back · 0 lost"]
      expect tab.count(css(".steps button")) == 0
    }

    expect bo.send(Server.dispatch.check_in(Seen.of(past_loan(bo).tracking), 1)) fails e
      and e.message == "None of that loan is still out."
  })
}

test "lights count as lent through the day that they're checked in, but not as borrowed"
    with test_tabs {
  play(() => {
    Cast { ann, bo, .. } = sent_loan()
    apex_need = first_request(ann)
    wait_until(11)
    (since, tab) = (quiet_checkpoint(), bo.open_tab("/loans"))
    tab.click("Check in: Spot with Apex")
    tab.type("How many came back", "4")
    tab.click("Check them in")
    expect status_shown(tab) == ["On loan", "Sent on Mar 9", "6 out · 4 back · 0 lost"]
    expect inbox(since, "ann") == ["Beam has checked in 4 × Spot, Mar 10 to Mar 12, 2027."]

    expect figures(bo, 8, 14).map(it => it.lent) == [0, 10, 10, 10, 6, 6, 0]
    expect figures(ann, 9, 13).map(it => it.borrowed) == [0, 10, 6, 6, 0]
    expect shortfalls_shown(ann) == ["4 × Spot", "Thu, Mar 11 – Fri, Mar 12"]
    expect ann.open_tab("/").texts(css(".trips li div > *"))
      == ["6 × Spot", "Sat, Mar 13", "Goes back to Beam"]
    expect filled(ann, apex_need) == 10

    tab.click("Check in: Spot with Apex")
    for (typed, refusal) in [("0", "from 1 to 99,999"), ("7", "more than the 6 still out")] {
      tab.type("How many came back", typed)
      tab.click("Check them in")
      expect tab.has_text(css("dialog"), refusal)
    }

    expect ann.send(checking_in(ann, 1)) fails e and e.kind is :forbidden
    expect first_loan(ann).tracking.out == 6
  })
}

test "of two check-ins that were both shown the same loan, one is refused" {
  play(() => {
    Cast { bo, .. } = sent_loan()
    wait_until(11)
    bo.send(checking_in(bo, 4))
    call = checking_in(bo, 3)
    race(bo.new_call(call), bo.new_call(call), replies => {
      expect replies.count(went_through) == 1
      expect replies.count(it => it.contains("That loan has changed")) == 1
      expect (first_loan(bo).tracking.out, first_loan(bo).tracking.back) == (3, 7)
    })
  })
}

test "a check-in is stopped if the loan changes while its form is open" with test_tabs {
  play(() => {
    Cast { bo, .. } = sent_loan()
    tab = bo.open_tab("/loans")
    tab.click("Check in: Spot with Apex")
    tab.type("How many came back", "3")
    bo.send(checking_in(bo, 3))
    wait(each(0s, 15s))
    tab.click("Check them in")
    expect tab.has_text(css("dialog"), "changed") and first_loan(bo).tracking.out == 7
  })
}

test "an open form stays with its loan when the one above it finishes" with test_tabs {
  play(() => {
    Cast { spot, bo, cy, .. } = sent_loan()
    lend(bo, cy, ask(cy, spot, 5, days(10, 11)), 5)
    second = copy bo.send(Server.loans.list(false))[1]
    bo.send(Server.dispatch.mark_sent(Seen.of(second.tracking)))
    tab = bo.open_tab("/loans")
    tab.click("Check in: Spot with Cue")
    tab.type("How many came back", "2")
    bo.send(checking_in(bo, 10))
    wait(15s)
    tab.click("Check them in")
    expect status_shown(tab) == ["Travels today", "Sent on Mar 9", "3 out · 2 back · 0 lost"]
    tab.click("Check in: Spot with Cue")
    expect tab.value("How many came back") == ""
  })
}

test "a check-in is saved whole and once, even if the server crashes or its disk fails" {
  play(() => {
    Cast { bo, .. } = sent_loan()
    (same_call, call) = (bo.with_header("idempotency-key", "first"), checking_in(bo, 4))
    _ = simulate(() => same_call.post_call(call))
    same_call.send(call)
    expect first_loan(bo).tracking.out == 6
  })
}

// ## Late lights

fn a_year_on(day: Int) -> Day { march(day).plus_days(366) else never }

test "late lights aren't spare, however far ahead, until they're checked in" {
  play(() => {
    Cast { spot, bo, cy, .. } = sent_loan()
    cue_need = first_request(cy)
    bo.send(offering(cue_need, 17))
    _ = ask(cy, spot, 17, Dates { first: a_year_on(20), last: a_year_on(22) })
    wait_until(13)
    bo.send(checking_in(bo, 8))
    expect cy.send(Server.borrowing.offers(cue_need))[0].stands and spares(bo) == [17, 17]

    wait_until(14)
    for _ in 0..2 {
      expect spares(bo) == [15, 15] and offer_states(bo) == [:too_many]
      expect figures(bo, 13, 31).map(it => it.lent) == [10] + List.filled(18, 2)
      expect bo.send(Server.planning.available(spot, days(30, 31), none)) == 15
      expect not cy.send(Server.borrowing.offers(cue_need))[0].stands
      expect cy.send(accepting(cy, cue_need, "Beam", 1)) fails e
        and e.message == "Beam can no longer lend what it offered."
      kill()
      start([])
    }

    wait_until(15)
    bo.send(checking_in(bo, 2))
    expect figures(bo, 13, 16).map(it => it.lent) == [10, 2, 2, 0]
    cy.send(accepting(cy, cue_need, "Beam", 17))
  })
}

test "both boards show how many lights are late and for how long, and nobody is mailed"
    with test_tabs {
  play(() => {
    Cast { ann, bo, cy, .. } = sent_loan()
    wait_until(13)
    bo.send(checking_in(bo, 8))
    expect late_shown(ann).is_empty() and late_shown(bo).is_empty()

    since = quiet_checkpoint()
    for (day, words) in [(14, "1 day late"), (15, "2 days late")] {
      wait_until(day)
      expect late_shown(bo) == ["2 × Spot, {words} from Apex"]
      expect late_shown(ann) == ["2 × Spot, {words} back to Beam"] and late_shown(cy).is_empty()
      for member in [ann, bo] {
        expect texts_at(member, "/loans", ".progress .badge") == [words]
        expect texts_at(member, "/", ".trips p") == ["No loan is due to travel."]
      }
    }

    expect inbox(since, "ann").is_empty() and inbox(since, "bo").is_empty()
    bo.send(checking_in(bo, 2))
    expect late_shown(ann).is_empty() and late_shown(bo).is_empty()
  })
}

test "lights become late when the return day ends in the server's time zone" {
  play_in("JST-9", () => {
    Cast { bo, .. } = sent_loan()
    wait_until(13)  // It's just after 18:00 there.
    wait(5h)
    expect spares(bo) == [17]
    wait(1h)
    expect spares(bo) == [7] and first_loan(bo).stage == :late
    bo.send(checking_in(bo, 1))
    expect figures(bo, 14, 15).map(it => it.lent) == [10, 9]
  })
}

test "a firm whose lights are all late isn't shown a request, or mailed about it" {
  play(() => {
    Cast { spot, ann, bo, cy } = sent_loan()
    set_stock(bo, spot, 10)
    wait_until(14)
    since = quiet_checkpoint()
    _ = ask(cy, spot, 1, days(30, 31))
    expect spares(bo).is_empty() and inbox(since, "bo").is_empty()
    expect figures(ann, 12, 15).map(it => it.borrowed) == [10, 0, 0, 0]
  })
}

test "a shortage of late lights has no end date, so Ask leaves the last day blank" with test_tabs {
  play(() => {
    Cast { spot, ann, bo, .. } = sent_loan()
    wait_until(14)
    set_stock(bo, spot, 4)
    expect shortfalls_shown(bo) == ["6 × Spot", "Sun, Mar 14 onward, with no end date"]
    expect shortfalls_shown(ann).is_empty()

    tab = bo.open_tab("/")
    tab.click("Ask for Spot")
    expect ["How many", "First day", "Last day"].map(it => tab.value(it)) == ["6", "2027-03-15", ""]
    tab.type("Last day", "2027-03-20")
    tab.click("Post the request")
    tab.click("Board")
    expect tab.is_visible("6 not yet asked for, Sun, Mar 21 onward, with no end date")
  })
}

// ## Writing off

test "a lender that's short of late lights is as short once it writes them off" with test_tabs {
  play(() => {
    Cast { spot, ann, bo, cy } = sent_loan()
    cue_need = first_request(cy)
    lend(bo, cy, cue_need, 17)
    cues_loan = first_loan(cy)
    wait_until(13)
    bo.send(checking_in(bo, 8))
    expect shortfalls_shown(bo).is_empty()

    wait_until(14)
    short: List<Text> = ["2 × Spot", "Fri, Mar 19 – Tue, Mar 23"]
    expect shortfalls_shown(bo) == short and first_loan(cy) == cues_loan

    tab = bo.open_tab("/loans")
    tab.click("Write off: Spot with Apex")
    tab.type("How many are lost", "0")
    tab.click("Write them off")
    expect tab.has_text(css("dialog"), "from 1 to 99,999")
    for (typed, left) in [("3", 14), ("2", 15)] {
      tab.type("How many are lost", typed)
      expect tab.is_visible("You own 17, and will then own {left}.")
      tab.click("Write them off")
      expect tab.has_text(css("body"), "more than the 2 still out") == (typed == "3")
    }

    expect owned_by(bo, spot) == 15 and shortfalls_shown(bo) == short
    expect figures(bo, 13, 15).map(it => it.lent) == [10, 0, 0]
    expect status_shown(ann.open_tab("/loans?past=true"))
      == ["Finished", "Sent on Mar 9", "0 out · 8 back · 2 lost"]
  })
}

test "stock stops at 0, and the borrower is told the same whatever it was" with test_tabs {
  play(() => {
    Cast { spot, ann, bo, .. } = sent_loan()
    wait_until(14)
    (owned, left) = each((Count(4), 0), (Count(17), 7))
    set_stock(bo, spot, owned)
    (since, tab) = (quiet_checkpoint(), bo.open_tab("/loans"))
    tab.click("Write off: Spot with Apex")
    tab.type("How many are lost", "10")
    expect tab.is_visible("You own {owned}, and will then own {left}.")
    tab.click("Write them off")
    expect owned_by(bo, spot) == left and shortfalls_shown(bo).is_empty()
    expect inbox(since, "ann") == ["Beam has written off 10 × Spot, Mar 10 to Mar 12, 2027."]
    expect status_shown(ann.open_tab("/loans?past=true"))
      == ["Finished", "Sent on Mar 9", "0 out · 0 back · 10 lost"]
  })
}

test "lights that are written off count as neither lent nor borrowed from that day" {
  play(() => {
    Cast { ann, bo, .. } = sent_loan()
    wait_until(11)
    bo.send(writing_off(bo, 3))
    expect figures(bo, 9, 14).map(it => it.lent) == [10, 10, 7, 7, 7, 0]
    expect figures(ann, 10, 13).map(it => it.borrowed) == [10, 7, 7, 0]
    expect ann.send(Server.dispatch.owned(first_loan(ann).id)) fails e and e.kind is :forbidden
    expect ann.send(Server.dispatch.write_off(shown(ann), Seen.of(Count(0)), 1)) fails e
      and e.kind is :forbidden
  })
}

test "lights that are checked in and written off on one day each count in their own way" {
  play(() => {
    Cast { spot, ann, bo, .. } = filled_and_sent()
    wait_until(11)
    bo.send(checking_in(bo, 2))
    bo.send(writing_off(bo, 3))
    bo.send(checking_in(bo, 1))
    Tracking { out, back, lost, .. } = first_loan(bo).tracking
    expect (out, back, lost) == (4, 3, 3) and owned_by(bo, spot) == 17
    expect figures(bo, 9, 14).map(it => it.lent) == [10, 10, 7, 4, 4, 0]
    expect figures(ann, 10, 13).map(it => it.borrowed) == [10, 4, 4, 0]
  })
}

test "a write-off is stopped if the loan or the stock changes while its form is open"
    with test_tabs {
  play(() => {
    Cast { spot, bo, .. } = sent_loan()
    tab = bo.open_tab("/loans")
    tab.click("Write off: Spot with Apex")
    tab.type("How many are lost", "3")
    if each(true, false) { set_stock(bo, spot, 12) } else { bo.send(checking_in(bo, 1)) }
    wait(each(0s, 15s))
    tab.click("Write them off")
    expect tab.has_text(css("dialog"), "changed") and first_loan(bo).tracking.lost == 0

    owned = owned_by(bo, spot)
    expect tab.is_visible("You own {owned}, and will then own {owned - 3}.")
    tab.click("Write them off")
    expect first_loan(bo).tracking.lost == 3 and owned_by(bo, spot) == owned - 3
  })
}

test "lights that are checked in and written off at once are only counted as one of those" {
  play(() => {
    Cast { spot, bo, .. } = sent_loan()
    race(bo.new_call(checking_in(bo, 6)), colleague(bo, "di").new_call(writing_off(bo, 6)), _ => {
      Tracking { out, back, lost, .. } = first_loan(bo).tracking
      expect (out, back, lost, owned_by(bo, spot)) is (4, 6, 0, 17) | (4, 0, 6, 11)
    })
  })
}
