// What a lender records of a loan's lights, from when they leave until they're home.
import calls { Seen }
import server/backend { ServerZone, Tx, User }
import ./access
import ./calendar
import ./loans { Tracking }
import ./rows { Loan, Lot, Quantity, total, with_lot }
import ./state { State }

// Whether the user works for the loan's lender, and the loan is still as they were shown it.
pub spec fn is_lenders_to_move(db: State, user_id: Text, seen: Tracking) -> Bool {
  db.loans.row(seen.loan_id) is some(saved)
    and access.firm_of(db, user_id) == saved.lender_id
    and seen == Tracking(seen.loan_id, saved)
}

export mutation mark_sent(
  user: User,
  edit db: State,
  edit tx: Tx,
  zone: ServerZone,
  seen: Seen<Tracking>,
) {
  spec day = calendar.today((old tx).now, zone)
  claim succeeds
    == (is_lenders_to_move(old db, user.id, seen.value)
      and (old db).loans.row(seen.value.loan_id) is some(saved)
      and saved.canceled_by is none
      and saved.sent_on is none
      and saved.dates.first.day_number() - 1 <= day <= saved.dates.last.day_number() + 1)
  claim if succeeds { db.loans.row(seen.value.loan_id)?.sent_on == day }

  (viewer, today) = (access.viewer(db, user), calendar.today(tx.now, zone))
  loan = loans.unchanged_loan(db, viewer, seen)
  if loan.canceled_by is not none { fail calls.invalid("That loan has been canceled.") }
  if loan.sent_on is not none {
    fail calls.invalid("That loan has already been marked as sent.")
  }

  if today < loan.dates.out_day() {
    fail calls.invalid("A loan can't be marked as sent before its first transport day.")
  }

  if today > loan.dates.back_day() {
    fail calls.invalid("That loan's return day has passed, so it can't be marked as sent.")
  }

  sent = Loan { ..loan, sent_on: today }
  loans.save_step(edit db, edit tx, viewer, seen.value.loan_id, sent, :sent(loan.quantity), today)
}

fn check_are_out(loan: Loan, quantity: Quantity) {
  loans.check_some_are_out(loan)
  if quantity > loan.out() {
    fail calls.invalid("That's more than the {loan.out()} still out.", field: "quantity")
  }
}

export mutation check_in(
  user: User,
  edit db: State,
  edit tx: Tx,
  zone: ServerZone,
  seen: Seen<Tracking>,
  quantity: Quantity,
) {
  claim succeeds == (is_lenders_to_move(old db, user.id, seen.value) and quantity <= seen.value.out)
  claim if succeeds {
    db.loans.row(seen.value.loan_id) is some(saved)
      and saved.out() == seen.value.out - quantity
      and total(saved.back) == seen.value.back + quantity
  }

  (viewer, today) = (access.viewer(db, user), calendar.today(tx.now, zone))
  loan = loans.unchanged_loan(db, viewer, seen)
  check_are_out(loan, quantity)
  counted = Loan { ..loan, back: with_lot(loan.back, Lot { day: today, quantity }) }
  loans.save_step(
    edit db,
    edit tx,
    viewer,
    seen.value.loan_id,
    counted,
    :checked_in(quantity),
    today,
  )
}
