// What a firm has free, in the brief's terms. Claims are stated with this. It goes through every
// saved row, and must never share an index or a helper with the code that it checks.
import server/private_rows { Private, Reader }
import ../share/dates { Dates }
import ./rows { Booking, Loan }
import ./state { State }

// What the reader's firm owns of a type, less its own bookings and what it has agreed to lend.
pub spec fn free(db: State, reader: Reader, equipment_id: Str, day: Int) -> Int {
  owned(db, reader, equipment_id)
    - db.bookings.entries().sum(it => booked_by(it.1, reader, equipment_id, day))
    - db.loans.entries().sum(it => lent_by(it.1, reader.owner, equipment_id, day))
}

pub spec fn owned(db: State, reader: Reader, equipment_id: Str) -> Int {
  row = db.stock.row((reader.owner, equipment_id)) else return 0
  row.read(reader)?.owned else 0
}

pub spec fn booked_by(row: Private<Booking>, reader: Reader, equipment_id: Str, day: Int) -> Int {
  booking = row.read(reader) else return 0  // It's another firm's.
  if not covers(booking.dates, day, 0) { return 0 }
  booking.lines.sum(line => if line.equipment_id == equipment_id { line.quantity } else { 0 })
}

pub spec fn lent_by(loan: Loan, firm_id: Str, equipment_id: Str, day: Int) -> Int {
  is_ours = loan.lender_id == firm_id and loan.equipment_id == equipment_id
  if is_ours and loan.canceled_by is none and covers(loan.dates, day, 1) {
    loan.quantity
  } else {
    0
  }
}

spec fn covers(dates: Dates, day: Int, transport_days: Int) -> Bool {
  dates.first.day_number() - transport_days <= day <= dates.last.day_number() + transport_days
}
