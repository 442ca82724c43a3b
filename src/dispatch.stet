// What a lender records of a loan's lights, from when they leave until they're home.
import calls { Seen }
import server/backend { ServerZone, Tx, User }
import server/private_rows { read_as }
import ../share/losses { stock_after_loss }
import ./access
import ./calendar
import ./commitments
import ./rows { Count, Loan, Lot, Quantity, total, with_lot }
import ./state { State }
import ./stock
import ./tracking { Tracking, is_lenders_to_move, save_step, unchanged_loan }

export mutation mark_sent(
  user: User,
  edit db: State,
  edit tx: Tx,
  zone: ServerZone,
  seen: Seen<Tracking>,
) {
  spec day = calendar.today((old tx).now, zone)
  claim succeeds
    == (is_lenders_to_move(old db, user.id, seen.value, day)
      and (old db).loans.row(seen.value.loan_id) is some(saved)
      and saved.canceled_by is none
      and saved.sent_on is none
      and saved.dates.first.day_number() - 1 <= day <= saved.dates.last.day_number() + 1)
  claim if succeeds { db.loans.row(seen.value.loan_id)?.sent_on == day }

  (viewer, today) = (access.viewer(db, user), calendar.today(tx.now, zone))
  loan = unchanged_loan(db, viewer, seen, today)
  if loan.canceled_by is not none { fail calls.invalid("That loan has been canceled.") }
  if loan.sent_on is not none {
    fail calls.invalid("That loan has already been marked as sent.")
  }

  if today < loan.dates.out_day() {
    fail calls.invalid("A loan can't be marked as sent before its first transport day.")
  }

  if today > loan.dates.back_day() {
    fail calls.invalid("That loan's return day has passed, so it can't be marked as sent.")
  }

  sent = Loan { ..loan, sent_on: today }
  save_step(edit db, edit tx, viewer, seen.value.loan_id, sent, :sent(loan.quantity), today)
}

fn check_are_out(loan: Loan, quantity: Quantity) {
  tracking.check_some_are_out(loan)
  if quantity > loan.out() {
    fail calls.invalid("That's more than the {loan.out()} still out.", field: "quantity")
  }
}

export mutation check_in(
  user: User,
  edit db: State,
  edit tx: Tx,
  zone: ServerZone,
  seen: Seen<Tracking>,
  quantity: Quantity,
) {
  spec day = calendar.today((old tx).now, zone)
  claim succeeds
    == (is_lenders_to_move(old db, user.id, seen.value, day) and quantity <= seen.value.out)
  claim if succeeds {
    db.loans.row(seen.value.loan_id) is some(saved)
      and saved.out() == seen.value.out - quantity
      and total(saved.back) == seen.value.back + quantity
  }

  (viewer, today) = (access.viewer(db, user), calendar.today(tx.now, zone))
  loan = unchanged_loan(db, viewer, seen, today)
  check_are_out(loan, quantity)
  counted = Loan { ..loan, back: with_lot(loan.back, Lot { day: today, quantity }) }
  save_step(edit db, edit tx, viewer, seen.value.loan_id, counted, :checked_in(quantity), today)
}

// How many the lender owns of the loan's type, so that it can be shown what a write-off would
// leave.
export query owned(user: User, db: State, id: Text) -> Count {
  viewer = access.viewer(db, user)
  viewer.owned(db, access.lent_loan(db, viewer, id).equipment_id)
}

spec fn lenders_stock(db: State, id: Text) -> Int {
  loan = db.loans.row(id) else return 0
  commitments.owned(db, read_as(loan.lender_id), loan.equipment_id)
}

export mutation write_off(
  user: User,
  edit db: State,
  edit tx: Tx,
  zone: ServerZone,
  seen: Seen<Tracking>,
  seen_owned: Seen<Count>,
  quantity: Quantity,
) {
  spec day = calendar.today((old tx).now, zone)
  claim succeeds
    == (is_lenders_to_move(old db, user.id, seen.value, day)
      and quantity <= seen.value.out
      and seen_owned.value == lenders_stock(old db, seen.value.loan_id))
  claim if succeeds {
    db.loans.row(seen.value.loan_id) is some(saved)
      and saved.out() == seen.value.out - quantity
      and total(saved.lost) == seen.value.lost + quantity
  }

  claim if succeeds {
    lenders_stock(db, seen.value.loan_id) == max(0, seen_owned.value - quantity)
  }

  (viewer, today) = (access.viewer(db, user), calendar.today(tx.now, zone))
  loan = unchanged_loan(db, viewer, seen, today)
  check_are_out(loan, quantity)
  seen_owned.check_unchanged(
    viewer.owned(db, loan.equipment_id),
    message: "Your stock has changed. Look at the new figure first.",
  )
  stock.save(edit db, viewer, loan.equipment_id, stock_after_loss(seen_owned.value, quantity))
  counted = Loan { ..loan, lost: with_lot(loan.lost, Lot { day: today, quantity }) }
  save_step(edit db, edit tx, viewer, seen.value.loan_id, counted, :written_off(quantity), today)
}
