// A borrower's ask to keep a sent loan's lights for longer, and the lender's answer.
import calls { Seen }
import server/backend { Now, ServerZone, Tx, User }
import server/private_rows { read_as }
import ../share/dates { Dates, Day }
import ./access { Viewer }
import ./calendar
import ./commitments { free }
import ./notices { Event, Extension }
import ./rows { Ask, Loan, can_be_extended }
import ./state { State }
import ./tracking { Tracking, is_lenders_to_move, save_step, unchanged_loan }

fn extension_of(loan: Loan, last: Day) -> Extension {
  Extension { quantity: loan.out(), last_day: last.day_number() }
}

// This replaces any earlier ask. It holds nothing back, so it never looks at the lender's stock.
export mutation ask(
  user: User,
  edit db: State,
  edit tx: Tx,
  zone: ServerZone,
  id: Text,
  last: Day,
) {
  claim succeeds
    == ((old db).loans.row(id) is some(saved)
      and access.firm_of(old db, user.id) == saved.borrower_id
      and (old db).firms.row(saved.lender_id)?.standing == :admitted
      and (old db).firms.row(saved.borrower_id)?.standing == :admitted
      and saved.out() > 0
      and last.day_number() >= calendar.today(old tx.now, zone)
      and last.day_number() > saved.dates.last.day_number()
      and last.day_number() - saved.dates.first.day_number() < 731)
  claim if succeeds { db.loans.row(id)?.asked_until == last }

  (viewer, today) = (access.viewer(db, user), calendar.today(tx.now, zone))
  loan = access.borrowed_loan(db, viewer, id)
  tracking.check_some_are_out(loan)
  access.check_may_extend(db, loan)
  if last.day_number() <= loan.dates.last_day() {
    fail calls.invalid("Choose a day after the loan's last day.", field: "last")
  }

  if last.day_number() < today { fail calls.invalid("That day has passed.", field: "last") }
  if not can_be_extended(loan.dates, last) {
    fail calls.invalid("The loan would last more than two years.", field: "last")
  }

  asking = Loan { ..loan, asked_until: last, ask_number: loan.ask_number + 1 }
  save_step(edit db, edit tx, viewer, id, asking, :asked(extension_of(loan, last)), today)
}

fn waiting_ask(loan: Loan, today: Int) -> Ask {
  loan.ask(today) else fail calls.invalid("That ask has been withdrawn or answered, or has lapsed.")
}

// ## Withdrawing and declining

spec fn is_as_shown(db: State, id: Text, seen: Ask) -> Bool {
  db.loans.row(id) is some(loan)
    and loan.asked_until == seen.last
    and loan.ask_number == seen.number
}

// The two differ only in which of the loan's firms does it, and so in what the other is told.
fn drop_ask(
  edit db: State,
  edit tx: Tx,
  viewer: Viewer,
  id: Str,
  loan: Loan,
  seen: Seen<Ask>,
  today: Int,
) {
  seen.check_unchanged(waiting_ask(loan, today))
  dropped = extension_of(loan, seen.value.last)
  event: Event = if viewer.firm_id == loan.borrower_id {
    :withdrew(dropped)
  } else {
    :declined(dropped)
  }

  save_step(edit db, edit tx, viewer, id, Loan { ..loan, asked_until: none }, event, today)
}

export mutation withdraw(
  user: User,
  edit db: State,
  edit tx: Tx,
  zone: ServerZone,
  id: Text,
  seen: Seen<Ask>,
) {
  claim if succeeds { is_as_shown(old db, id, seen.value) }

  (viewer, today) = (access.viewer(db, user), calendar.today(tx.now, zone))
  drop_ask(edit db, edit tx, viewer, id, access.borrowed_loan(db, viewer, id), seen, today)
}

export mutation decline(
  user: User,
  edit db: State,
  edit tx: Tx,
  zone: ServerZone,
  id: Text,
  seen: Seen<Ask>,
) {
  claim if succeeds { is_as_shown(old db, id, seen.value) }

  (viewer, today) = (access.viewer(db, user), calendar.today(tx.now, zone))
  drop_ask(edit db, edit tx, viewer, id, access.lent_loan(db, viewer, id), seen, today)
}

// ## Agreeing

// Tells the lender whether it could agree to the ask. This is none if no ask is waiting.
export query can_spare(user: User, db: State, now: Now, zone: ServerZone, id: Text) -> Bool? {
  (viewer, today) = (access.viewer(db, user), calendar.today(now, zone))
  loan = access.lent_loan(db, viewer, id)
  viewer.can_extend(db, loan, Dates { ..loan.dates, last: try loan.ask(today)?.last }, today)
}

// Whether the lender would own all that it had promised on each added day from today on, with the
// lights that are out counted once.
spec fn would_fit(db: State, loan: Loan, last: Day, today: Int) -> Bool {
  every day in (loan.dates.last.day_number() + 2)..=(last.day_number() + 1) {
    is_counted = today > loan.dates.last.day_number() + 1
    day < today
      or free(db, read_as(loan.lender_id), loan.equipment_id, day, today)
        >= if is_counted { 0 } else { loan.out() }
  }
}

// Changes are made one at a time, so if an offer is accepted at the same moment, the second of the
// two is tested against the first.
export mutation agree(
  user: User,
  edit db: State,
  edit tx: Tx,
  zone: ServerZone,
  seen: Seen<Tracking>,
) {
  spec day = calendar.today((old tx).now, zone)
  claim succeeds
    == (is_lenders_to_move(old db, user.id, seen.value, day)
      and (old db).loans.row(seen.value.loan_id) is some(saved)
      and (old db).firms.row(saved.lender_id)?.standing == :admitted
      and (old db).firms.row(saved.borrower_id)?.standing == :admitted
      and seen.value.ask is some(asked)
      and would_fit(old db, saved, asked.last, day))
  claim if succeeds {
    db.loans.row(seen.value.loan_id)?.dates.last == seen.value.ask?.last
  }

  // This is the harm that mustn't happen, and says nothing of which days are tested.
  claim if succeeds { commitments.leaves_nobody_short(old db, db, day) }

  (viewer, today) = (access.viewer(db, user), calendar.today(tx.now, zone))
  loan = unchanged_loan(db, viewer, seen, today)
  last = waiting_ask(loan, today).last
  access.check_may_extend(db, loan)
  dates = Dates { ..loan.dates, last }
  if not viewer.can_extend(db, loan, dates, today) {
    fail calls.invalid("You can't spare them for that long, counting the new return day.")
  }

  event = Event.agreed(extension_of(loan, last))
  extended = Loan { ..loan, dates, asked_until: none }
  save_step(edit db, edit tx, viewer, seen.value.loan_id, extended, event, today)
}
