// Gathers a firm's rows into shelves. That takes the firm's Reader, which only access.stet and the
// rules can get.
import server/private_rows { Private, Reader }
import ../share/dates { Dates }
import ./rows { Count, Loan }
import ./shelf { Hold, Shelf }
import ./state { State }

pub fn opened<T: Copy + Owned>(row: Private<T>, reader: Reader) -> T {
  row.read(reader) else panic("a rule keeps each private row under its owner")
}

pub fn owned(db: State, reader: Reader, equipment_id: Str) -> Count {
  stored = db.stock.get((reader.owner, equipment_id)) else return 0
  opened(stored, reader).owned
}

fn booked(db: State, reader: Reader, equipment_id: Str, from_day: Int) -> List<Hold> {
  of_type = db.bookings.all_by(it => it.by_type).under((reader.owner, equipment_id))
  of_type.from((reader.owner, equipment_id, from_day)).values().filter_map(row => {
    booking = opened(row, reader)
    Hold { dates: booking.dates, quantity: try booking.quantity_of(equipment_id) }
  })
}

fn lent(db: State, firm_id: Str, equipment_id: Str, from_day: Int) -> List<Hold> {
  of_type = db.loans.all_by(it => it.lent).under((firm_id, equipment_id))
  of_type.from((firm_id, equipment_id, from_day)).values().map(hold_of)
}

fn borrowed(db: State, firm_id: Str, equipment_id: Str, from_day: Int) -> List<Hold> {
  of_type = db.loans.all_by(it => it.borrowed).under((firm_id, equipment_id))
  of_type.from((firm_id, equipment_id, from_day)).values().map(hold_of)
}

fn hold_of(loan: Loan) -> Hold { Hold { dates: loan.dates, quantity: loan.quantity } }

// This leaves out what's over before `from_day`, so its answers are only right from then on.
pub fn shelf(db: State, reader: Reader, equipment_id: Str, from_day: Int) -> Shelf {
  Shelf {
    owned: owned(db, reader, equipment_id),
    booked: booked(db, reader, equipment_id, from_day),
    lent: lent(db, reader.owner, equipment_id, from_day),
    borrowed: borrowed(db, reader.owner, equipment_id, from_day),
  }
}

// How many the reader's firm could lend for these dates.
pub fn spare(db: State, reader: Reader, equipment_id: Str, dates: Dates) -> Int {
  shelf(db, reader, equipment_id, dates.out_day()).spare(dates)
}
