// A borrower's ask to keep a sent loan's lights for longer, and the lender's answer.
import calls { Seen }
import server/backend { ServerZone, Tx, User }
import ../share/dates { Day }
import ./access
import ./calendar
import ./loans
import ./notices { Extension }
import ./rows { Loan, can_be_extended }
import ./state { State }

fn extension_of(loan: Loan, last: Day) -> Extension {
  Extension { quantity: loan.out(), last_day: last.day_number() }
}

// This replaces any earlier ask. It holds nothing back, so it never looks at the lender's stock.
export mutation ask(
  user: User,
  edit db: State,
  edit tx: Tx,
  zone: ServerZone,
  id: Text,
  last: Day,
) {
  claim succeeds
    == ((old db).loans.row(id) is some(saved)
      and access.firm_of(old db, user.id) == saved.borrower_id
      and (old db).firms.row(saved.lender_id)?.standing == :admitted
      and (old db).firms.row(saved.borrower_id)?.standing == :admitted
      and saved.out() > 0
      and last.day_number() >= calendar.today(old tx.now, zone)
      and last.day_number() > saved.dates.last.day_number()
      and last.day_number() - saved.dates.first.day_number() < 731)
  claim if succeeds { db.loans.row(id)?.asked_until == last }

  (viewer, today) = (access.viewer(db, user), calendar.today(tx.now, zone))
  loan = access.borrowed_loan(db, viewer, id)
  loans.check_some_are_out(loan)
  access.check_may_extend(db, loan)
  if last.day_number() <= loan.dates.last_day() {
    fail calls.invalid("Choose a day after the loan's last day.", field: "last")
  }

  if last.day_number() < today { fail calls.invalid("That day has passed.", field: "last") }
  if not can_be_extended(loan.dates, last) {
    fail calls.invalid("The loan would last more than two years.", field: "last")
  }

  asking = Loan { ..loan, asked_until: last }
  loans.save_step(edit db, edit tx, viewer, id, asking, :asked(extension_of(loan, last)), today)
}

fn waiting_ask(loan: Loan, today: Int) -> Day {
  loan.ask(today) else fail calls.invalid("That ask has been withdrawn or answered, or has lapsed.")
}

// `seen` is the last day that was being asked for.
export mutation withdraw(
  user: User,
  edit db: State,
  edit tx: Tx,
  zone: ServerZone,
  id: Text,
  seen: Seen<Day>,
) {
  (viewer, today) = (access.viewer(db, user), calendar.today(tx.now, zone))
  loan = access.borrowed_loan(db, viewer, id)
  seen.check_unchanged(waiting_ask(loan, today))
  event = notices.Event.withdrew(extension_of(loan, seen.value))
  loans.save_step(edit db, edit tx, viewer, id, Loan { ..loan, asked_until: none }, event, today)
}

export mutation decline(
  user: User,
  edit db: State,
  edit tx: Tx,
  zone: ServerZone,
  id: Text,
  seen: Seen<Day>,
) {
  (viewer, today) = (access.viewer(db, user), calendar.today(tx.now, zone))
  loan = access.lent_loan(db, viewer, id)
  seen.check_unchanged(waiting_ask(loan, today))
  event = notices.Event.declined(extension_of(loan, seen.value))
  loans.save_step(edit db, edit tx, viewer, id, Loan { ..loan, asked_until: none }, event, today)
}
