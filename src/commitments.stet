// What a firm has free, whom it can help and whether anyone is there, in the owner's terms. Claims
// are stated with this. It goes through every saved row, and must never share an index or a helper
// with the code it checks.
import server/members { Members }
import server/private_rows { Private, Reader }
import ../share/dates { Dates }
import ./rows { Booking, Loan, Request }
import ./state { State }

// What the reader's firm owns of a type, less its own bookings and what counts as lent. Which
// lights are late depends on `today`.
pub spec fn free(db: State, reader: Reader, equipment_id: Str, day: Int, today: Int) -> Int {
  owned(db, reader, equipment_id)
    - db.bookings.entries().sum(it => booked_by(it.1, reader, equipment_id, day))
    - db.loans.entries().sum(it => lent_by(it.1, reader.owner, equipment_id, day, today))
}

// Whether that many are free on every day of a loan, and on the transport day on either side.
pub spec fn can_spare(
  db: State,
  reader: Reader,
  equipment_id: Str,
  dates: Dates,
  quantity: Int,
  today: Int,
) -> Bool {
  every day in (dates.first.day_number() - 1)..=(dates.last.day_number() + 1) {
    quantity <= free(db, reader, equipment_id, day, today)
  }
}

// Whether the request is a partner's, still takes offers, and is for something that the reader's
// firm can spare.
pub spec fn could_help(db: State, reader: Reader, request: Request, today: Int) -> Bool {
  request.asker_id != reader.owner
    and not request.is_closed
    and request.filled < request.quantity
    and today < request.dates.first.day_number()
    and db.firms.row(request.asker_id)?.standing == :admitted
    and db.firms.row(reader.owner)?.standing == :admitted
    and can_spare(db, reader, request.equipment_id, request.dates, 1, today)
}

// Whether the firm is an admitted partner of the request's asker, and has neither an offer on it
// nor a loan from it. A declined offer and a canceled loan both count as answers.
pub spec fn has_yet_to_answer(db: State, firm_id: Text, request_id: Text) -> Bool {
  db.firms.row(firm_id)?.standing == :admitted
    and db.requests.row(request_id)?.asker_id != firm_id
    and db.offers.row((request_id, firm_id)) is none
    and every loan_id: Text {
      if db.loans.row(loan_id) is some(loan) and loan.request_id == request_id {
        loan.lender_id != firm_id
      }
    }
}

// Whether no firm is short of any type on any day, unless it was at least as short before.
pub spec fn leaves_nobody_short(before: State, after: State, today: Int) -> Bool {
  every reader: Reader {
    every equipment_id: Text {
      every day: Int {
        free(after, reader, equipment_id, day, today)
          >= min(0, free(before, reader, equipment_id, day, today))
      }
    }
  }
}

pub spec fn someone_can_sign_in(db: State, accounts: Members, firm_id: Str) -> Bool {
  any id: Text {
    db.seats.row(id) is some(seat)
      and seat.firm_id == firm_id
      and seat.is_confirmed
      and accounts.get(id)?.disabled != true
  }
}

// Whether partners can agree a loan with the firm, though nobody there would ever know.
pub spec fn is_unattended(db: State, accounts: Members, firm_id: Str) -> Bool {
  db.firms.row(firm_id)?.standing == :admitted and not someone_can_sign_in(db, accounts, firm_id)
}

pub spec fn owned(db: State, reader: Reader, equipment_id: Str) -> Int {
  row = db.stock.row((reader.owner, equipment_id)) else return 0
  row.read(reader)?.owned else 0
}

pub spec fn booked_by(row: Private<Booking>, reader: Reader, equipment_id: Str, day: Int) -> Int {
  booking = row.read(reader) else return 0  // It's another firm's.
  if not covers(booking.dates, day) { return 0 }
  booking.lines.sum(line => if line.equipment_id == equipment_id { line.quantity } else { 0 })
}

pub spec fn lent_by(loan: Loan, firm_id: Str, equipment_id: Str, day: Int, today: Int) -> Int {
  is_ours = loan.lender_id == firm_id and loan.equipment_id == equipment_id
  if is_ours and loan.canceled_by is none { lent_on(loan, day, today) } else { 0 }
}

// Lights count from the first transport day. They do so through the day that they're checked in, or
// up to the day that they're written off. The rest count through the return day, or for ever if
// they were sent and that day has ended.
pub spec fn lent_on(loan: Loan, day: Int, today: Int) -> Int {
  if day < loan.dates.first.day_number() - 1 { return 0 }
  return_day = loan.dates.last.day_number() + 1
  is_overdue = loan.sent_on is not none and today > return_day
  rest = loan.quantity - loan.back.sum(it => it.quantity) - loan.lost.sum(it => it.quantity)
  loan.back.sum(it => if day <= it.day { it.quantity } else { 0 })
    + loan.lost.sum(it => if day < it.day { it.quantity } else { 0 })
    + (if day <= return_day or is_overdue { rest } else { 0 })
}

spec fn covers(dates: Dates, day: Int) -> Bool {
  dates.first.day_number() <= day <= dates.last.day_number()
}
