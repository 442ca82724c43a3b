import test_tabs { css }
import server/scenarios { TestClient, becomes_true }
import ./account
import ./main { play }
import ./requests
import ./rows { Quantity }
import ./helpers/accounts { admit_firm, colleague, suspend_firm }
import ./helpers/casts { Cast, agreed_loan, ask_that_clashes, sent_loan }
import ./helpers/deals { accepting, filled, first_loan, first_request, offering, past_loan, spares }
import ./helpers/in_march { days, march, wait_until }
import ./helpers/races { race, went_through }
import ./helpers/sent_loans { agreeing, checking_in, declining, keeping, withdrawing, writing_off }
import ./helpers/shelves { book, figures, set_stock }
import ./helpers/watching { inbox, late_shown, quiet_checkpoint, texts_at }

with scenarios

fn can_spare_them(member: TestClient) -> Bool? {
  member.send(Server.extensions.can_spare(first_loan(member).id))
}

fn asked_until(member: TestClient) -> Day? { first_loan(member).tracking.ask?.last }

// ## Asking

test "a borrower asks, asks again and withdraws, and the lender is mailed each time"
    with test_tabs {
  play(() => {
    Cast { ann, bo, .. } = sent_loan()
    colleague(bo, "di").send(Server.account.set_wants_mail(false))
    bo.send(checking_in(bo, 3))
    (since, tab) = (quiet_checkpoint(), ann.open_tab("/loans"))
    for day in ["2027-03-25", "2027-03-21"] {
      tab.click("Keep longer: Spot with Beam")
      tab.type("New last day", day)
      tab.click("Ask")
    }

    expect tab.is_visible("You've asked to keep 7 until Sun, Mar 21")
    expect bo.open_tab("/loans").is_visible("They ask to keep 7 until Sun, Mar 21")
    expect texts_at(bo, "/", ".alert") == ["1 ask to keep your lights longer"]
    expect texts_at(ann, "/", ".alert.warning").is_empty()
    expect spares(bo) == [17] and first_loan(ann).dates == days(10, 12)

    expect ann.send(withdrawing(ann, 25)) fails e and e.message.contains("changed")
    tab.click("Withdraw: Spot with Beam")
    expect asked_until(bo) is none and inbox(since, "di").is_empty()
    expect inbox(since, "bo").sorted() == [
      "Apex asks to keep 7 × Spot until Mar 21, 2027.",
      "Apex asks to keep 7 × Spot until Mar 25, 2027.",
      "Apex no longer asks to keep 7 × Spot until Mar 21, 2027.",
    ]
  })
}

test "only the borrower asks or withdraws, and only the lender declines" with test_tabs {
  play(() => {
    Cast { ann, bo, cy, .. } = sent_loan()
    ann.send(keeping(ann, 15))
    for (member, call) in [
      (bo, keeping(bo, 16)),
      (bo, withdrawing(bo, 15)),
      (ann, declining(ann, 15)),
    ] {
      expect member.send(call) fails e and e.kind is :forbidden
      expect cy.send(call) fails e and e.kind is :not_found
    }

    expect bo.send(declining(bo, 16)) fails e and e.message.contains("changed")
    since = quiet_checkpoint()
    bo.open_tab("/loans").click("Decline: Spot with Apex")
    expect inbox(since, "ann") == ["Beam has declined to lend 10 × Spot until Mar 15, 2027."]
    expect asked_until(ann) is none and first_loan(ann).dates == days(10, 12)
    expect bo.send(declining(bo, 15)) fails e and e.message.contains("withdrawn or answered")
  })
}

test "a late Withdraw or Decline leaves a new ask, though it's for the same day" {
  play(() => {
    Cast { ann, bo, .. } = sent_loan()
    ann.send(keeping(ann, 15))
    (member, late) = if each(true, false) {
      (copy ann, withdrawing(ann, 15))
    } else {
      (copy bo, declining(bo, 15))
    }

    bo.send(declining(bo, 15))
    ann.send(keeping(ann, 15))
    expect member.send(late) fails e and e.message.contains("changed")
    expect asked_until(bo) == march(15)

    // A check-in leaves the ask as it was.
    in_time = withdrawing(ann, 15)
    bo.send(checking_in(bo, 1))
    ann.send(in_time)
  })
}

test "an ask is for a later last day, within two years, whatever the lender has" {
  play(() => {
    Cast { spot, ann, bo, .. } = sent_loan()
    set_stock(bo, spot, 0)
    book(bo, spot, 99, days(9, 31))
    expect ann.send(keeping(ann, 12)) fails e and e.message.contains("after the loan's last day")
    ann.send(keeping(ann, 13))

    id = first_loan(ann).id
    ann.send(Server.extensions.ask(id, march(10).plus_days(730) else never))
    expect ann.send(Server.extensions.ask(id, march(10).plus_days(731) else never)) fails e
      and e.message.contains("more than two years")
  })
}

test "a loan that nobody has marked can't be extended" {
  play(() => {
    Cast { ann, .. } = agreed_loan()
    wait_until(11)
    expect ann.send(keeping(ann, 15)) fails e and e.message.contains("hasn't been marked as sent")
  })
}

test "an ask lapses, with no mail, once its date has passed or nothing is out" {
  play(() => {
    Cast { ann, bo, .. } = sent_loan()
    ann.send(keeping(ann, 14))
    wait_until(14)
    expect asked_until(bo) == march(14)
    (since, decline) = (quiet_checkpoint(), declining(bo, 14))
    if each(true, false) {
      wait_until(15)
      expect asked_until(ann) is none and inbox(since, "ann").is_empty()
    } else {
      bo.send(checking_in(bo, 10))
      expect past_loan(ann).tracking.ask is none and inbox(since, "ann").size == 1
    }

    expect bo.send(decline) fails e and e.message.contains("has lapsed")
    expect inbox(since, "bo").is_empty()
  })
}

test "while either firm is suspended nobody asks, but they can take the other steps" {
  play(() => {
    Cast { ann, bo, .. } = sent_loan()
    ann.send(keeping(ann, 15))
    suspend_firm(each("Apex", "Beam"))
    expect ann.send(keeping(ann, 16)) fails e and e.message.contains("is suspended")
    if each(true, false) { ann.send(withdrawing(ann, 15)) } else { bo.send(declining(bo, 15)) }
    bo.send(checking_in(bo, 1))
    bo.send(writing_off(bo, 1))
  })
}

test "a check-in is refused if an ask has come and gone since the page showed the loan" {
  play(() => {
    Cast { ann, bo, .. } = sent_loan()
    call = each(checking_in(bo, 1), writing_off(bo, 1))
    ann.send(keeping(ann, 15))
    if each(true, false) { ann.send(withdrawing(ann, 15)) }
    expect bo.send(call) fails e and e.message.contains("That loan has changed")
  })
}

// ## Agreeing

test "a lender can agree up to the day before its next loan travels" with test_tabs {
  play(() => {
    Cast { ann, bo, cy, .. } = sent_loan()
    (apex_need, cue_need) = (first_request(ann), first_request(cy))
    bo.send(offering(cue_need, 17))
    wait_until(11)
    ann.send(keeping(ann, 18))
    tab = bo.open_tab("/loans")
    expect tab.is_visible("You can spare them") and tab.is_enabled("Agree: Spot with Apex")

    cy.send(accepting(cy, cue_need, "Beam", 17))
    expect becomes_true(15s, () => tab.is_visible("You can't spare them"))
    expect tab.is_disabled("Agree: Spot with Apex") and tab.is_enabled("Decline: Spot with Apex")
    expect bo.send(agreeing(bo)) fails e and e.message.contains("can't spare them")
    expect ann.send(agreeing(ann)) fails e and e.kind is :forbidden
    expect can_spare_them(ann) fails e and e.kind is :forbidden
    expect not ann.open_tab("/loans").has_text(css("main"), "spare")

    ann.send(keeping(ann, 17))
    since = quiet_checkpoint()
    tab.reload()
    tab.click("Agree: Spot with Apex")
    tab.click("Extend the loan")
    expect inbox(since, "ann") == ["Beam has agreed to lend 10 × Spot until Mar 17, 2027."]
    expect tab.is_visible("Wed, Mar 10 – Wed, Mar 17")
      and tab.is_visible("Travels on Mar 9 and Mar 18")
    expect first_loan(ann).dates == days(10, 17) and asked_until(ann) is none
    expect ann.send(Server.requests.one(apex_need)).dates == days(10, 12)
    expect filled(ann, apex_need) == 10
    tab.close()

    wait_until(18)
    expect first_loan(ann).stage == :coming_back
    wait_until(19)
    expect late_shown(ann) == ["10 × Spot, 1 day late back to Beam"]
  })
}

test "Agree is disabled until the ask is one that the lender can spare" with test_tabs {
  play(() => {
    Cast { ann, bo, .. } = ask_that_clashes()
    (tab, agree) = (bo.open_tab("/loans"), "Agree: Spot with Apex")
    expect tab.is_visible("You can't spare them") and tab.is_disabled(agree)

    ann.send(keeping(ann, 17))
    expect becomes_true(15s, () => tab.is_enabled(agree))
    tab.click(agree)
    tab.click("Extend the loan")
    expect first_loan(ann).dates == days(10, 17)
  })
}

test "a lender that's asked to confirm is stopped if it can no longer spare them" with test_tabs {
  play(() => {
    Cast { ann, bo, .. } = ask_that_clashes()
    ann.send(keeping(ann, 16))
    tab = bo.open_tab("/loans")
    tab.click("Agree: Spot with Apex")
    ann.send(keeping(ann, 18))
    expect becomes_true(15s, () => not tab.is_visible("Extend the loan"))
    expect first_loan(ann).dates == days(10, 12)
  })
}

test "of an agreement and an acceptance that need the same lights at once, one goes through" {
  play(() => {
    Cast { ann, bo, cy, .. } = sent_loan()
    cue_need = first_request(cy)
    bo.send(offering(cue_need, 17))
    wait_until(11)
    ann.send(keeping(ann, 18))
    race(bo.new_call(agreeing(bo)), cy.new_call(accepting(cy, cue_need, "Beam", 17)), replies => {
      expect replies.count(went_through) == 1
      expect (first_loan(ann).dates.last.day, filled(cy, cue_need)) is (18, 0) | (12, 17)
    })
  })
}

test "a late loan is extended once both firms are admitted, and is then no longer late"
    with test_tabs {
  play(() => {
    Cast { ann, bo, .. } = sent_loan()
    wait_until(15)
    expect late_shown(bo) == ["10 × Spot, 2 days late from Apex"] and spares(bo) == [7]
    expect ann.send(keeping(ann, 14)) fails e and e.message == "That day has passed."
    ann.send(keeping(ann, 16))

    firm = each("Beam", "Apex")
    suspend_firm(firm)
    expect bo.send(agreeing(bo)) fails e and e.message.contains("is suspended")
    bo.send(checking_in(bo, 3))
    admit_firm(firm)
    bo.send(agreeing(bo))
    expect late_shown(ann).is_empty() and late_shown(bo).is_empty() and spares(bo) == [17]
    expect figures(ann, 15, 17).map(it => it.borrowed) == [7, 7, 0]
    expect figures(bo, 15, 18).map(it => it.lent) == [10, 7, 7, 0]
  })
}

test "only the added days from today on have to fit, and late lights are counted once" {
  (today, booked_on, booked, fits) = each(
    (11, 13, 8, true),  // It's short on the old return day whether it agrees or not.
    (11, 14, 8, false),
    (11, 17, 8, false),
    (11, 17, 7, true),
    (11, 18, 8, true),
    (15, 14, 8, true),
    (15, 15, 8, false),
    (15, 17, 8, false),
    (15, 17, 7, true),
    (15, 18, 8, true),
  )
  play(() => {
    Cast { spot, ann, bo, .. } = sent_loan()
    book(bo, spot, Quantity(booked), days(booked_on, booked_on))
    wait_until(today)
    expect can_spare_them(bo) is none
    ann.send(keeping(ann, 16))
    expect can_spare_them(bo) == fits
    if fits {
      bo.send(agreeing(bo))
    } else {
      expect bo.send(agreeing(bo)) fails e and e.kind is :invalid
    }
  })
}

test "agreeing is refused if the ask or the loan has changed since the page showed it" {
  play(() => {
    Cast { ann, bo, .. } = sent_loan()
    ann.send(keeping(ann, 14))
    call = agreeing(bo)
    match each("replaced", "withdrawn", "checked in", "lapsed") {
      "replaced" => ann.send(keeping(ann, 15))
      "withdrawn" => ann.send(withdrawing(ann, 14))
      "checked in" => bo.send(checking_in(bo, 1))
      else => wait_until(15)
    }

    expect bo.send(call) fails e and e.message.contains("That loan has changed")
    expect first_loan(ann).dates == days(10, 12)
  })
}
