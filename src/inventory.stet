// Gathers a firm's rows into shelves. That takes the firm's Reader, which only access.stet and the
// rules can get.
part proofs/inventory

import server/private_rows { Private, Reader }
import ../share/dates { Dates, max_days }
import ./commitments { booked_by, can_spare, free, lent_by, lent_on }
import ./rows { Booking, Count, Loan, Quantity, open_period, period_of, total }
import ./shelf { Shelf, Span, away, promised }
import ./state { State }

pub fn opened<T: Copy + Owned>(row: Private<T>, reader: Reader) -> T {
  row.read(reader) else panic("a rule keeps each private row under its owner")
}

pub fn owned(db: State, reader: Reader, equipment_id: Str) -> Count {
  stored = db.stock.get((reader.owner, equipment_id)) else return 0
  opened(stored, reader).owned
}

// How many of a loan's lights are neither back nor lost, if any.
fn rest_of(loan: Loan) -> Quantity? {
  Quantity.of(loan.quantity - total(loan.back) - total(loan.lost))
}

// Each of the loan's lights is in just one of these.
fn lent_parts(loan: Loan, today: Int) -> List<Span> {
  claim every day: Int {
    result.sum(span => away(span, day)) == lent_on(loan, day, today)
  }

  first_day = loan.dates.out_day()
  back = loan.back.map(it => Span { first_day, last_day: it.day, quantity: it.quantity })
  lost = loan.lost.map(it => Span { first_day, last_day: it.day - 1, quantity: it.quantity })
  prove every day: Int {
    back.sum(span => away(span, day))
      == if day < first_day {
        0
      } else {
        loan.back.sum(it => if day <= it.day { it.quantity } else { 0 })
      }
  }

  prove every day: Int {
    lost.sum(span => away(span, day))
      == if day < first_day {
        0
      } else {
        loan.lost.sum(it => if day < it.day { it.quantity } else { 0 })
      }
  }

  var parts = back + lost
  if rest_of(loan) is some(quantity) {
    parts.push(
      if loan.is_late(today) {
        Span { first_day, last_day: none, quantity }
      } else {
        Span.lent(loan.dates, quantity)
      }
    )
  }

  parts
}

// A borrower stops counting lights on the day that they're accounted for, or after the last day.
fn borrowed_parts(loan: Loan) -> List<Span> {
  (first_day, last_day) = (loan.dates.first_day(), loan.dates.last_day())
  var parts = (loan.back + loan.lost).map(it => Span {
    first_day,
    last_day: min(it.day - 1, last_day),
    quantity: it.quantity,
  })

  if rest_of(loan) is some(quantity) { parts.push(Span.on(loan.dates, quantity)) }
  parts
}

// ## What a firm can lend

// How many the reader's firm could lend for these dates.
pub fn spare(db: State, reader: Reader, equipment_id: Str, dates: Dates, today: Int) -> Int {
  // It's the lowest on any day of the loan, including its transport days, going by every saved row.
  spec first = dates.first.day_number() - 1
  spec last = dates.last.day_number() + 1
  claim every day in first..=last { result <= max(0, free(db, reader, equipment_id, day, today)) }
  claim any day in first..=last { result == max(0, free(db, reader, equipment_id, day, today)) }
  claim every quantity in 1..=99_999 {
    (quantity <= result) == can_spare(db, reader, equipment_id, dates, quantity, today)
  }

  shelf_to_lend(db, reader, equipment_id, dates, today).spare(dates)
}

// The harm that mustn't happen: however far ahead the dates are, late lights aren't spare.
pub proof fn late_lights_are_never_spare(
  db: State,
  reader: Reader,
  id: Text,
  dates: Dates,
  today: Int,
) {
  require db.loans.row(id) is some(loan)
    and loan.lender_id == reader.owner
    and loan.sent_on is not none
    and loan.dates.last.day_number() + 1 < today <= dates.out_day()
  claim db.loans.row(id) is some(loan)
    and spare(db, reader, loan.equipment_id, dates, today)
      <= max(0, commitments.owned(db, reader, loan.equipment_id) - loan.out())
}

// Whether that many are free on each day from `from_day` to the return day of these dates.
pub fn has_free(
  db: State,
  reader: Reader,
  equipment_id: Str,
  dates: Dates,
  from_day: Int,
  quantity: Int,
  today: Int,
) -> Bool {
  require from_day >= dates.out_day()
  claim result == every day in from_day..=(dates.last.day_number() + 1) {
    quantity <= free(db, reader, equipment_id, day, today)
  }

  found = shelf_to_lend(db, reader, equipment_id, dates, today)
  for day in from_day..=dates.back_day() {
    if found.free_on(day) < quantity { return false }
  }

  true
}

// This is only right from one transport day to the other, and leaves out what's borrowed.
pub fn shelf_to_lend(
  db: State,
  reader: Reader,
  equipment_id: Str,
  dates: Dates,
  today: Int,
) -> Shelf {
  claim every day in dates.out_day()..=dates.back_day() {
    result.owned - promised(result, day) == free(db, reader, equipment_id, day, today)
  }

  // Whatever has begun by the last of these days ends within `max_days` of it, or is left open.
  (first, last) = (period_of(dates.out_day()), period_of(dates.back_day() + max_days + 1))
  var booked = List<Span>(), lent = List<Span>()
  for period in first..=last {
    invariant has_booked(booked, db, reader, equipment_id, first, period)
    invariant has_lent(lent, db, reader.owner, equipment_id, first, period, today)

    booked.append(booked_in(db, reader, equipment_id, period))
    lent.append(lent_in(db, reader.owner, equipment_id, period, today))
  }

  open = lent_in(db, reader.owner, equipment_id, open_period, today)
  proof other_periods_add_nothing(booked, db, reader, equipment_id, dates, first, last)
  proof other_loans_add_nothing(
    lent, open, db, reader.owner, equipment_id, dates, first, last, today,
  )
  Shelf { owned: owned(db, reader, equipment_id), booked, lent: lent + open }
}

fn booked_in(db: State, reader: Reader, equipment_id: Str, period: Int) -> List<Span> {
  claim has_booked(result, db, reader, equipment_id, period, period + 1)

  found = bookings_in(db, reader, equipment_id, period)
  var spans = List<Span>()
  for at, entry in found {
    invariant every day: Int {
      spans.sum(span => away(span, day))
        == found[..at].sum(it => booked_by(it.1, reader, equipment_id, day))
    }

    spans.append(booked_parts(entry.1, reader, equipment_id))
  }

  proof found_bookings_add_up(found, db, reader, equipment_id, period)
  spans
}

fn bookings_in(db: State, reader: Reader, equipment_id: Str, period: Int) -> List<BookingEntry> {
  claim are_bookings_in(result, db, reader, equipment_id, period)

  found = db.bookings.all_with_key(it => it.by_type, (reader.owner, equipment_id, period)).to_list()
  prove every (id, row) in found { identical(db.bookings.row(id), some(row)) }
  prove every (id, row) in found {
    identical(
      db.bookings.rows_with(it => it.by_type, (reader.owner, equipment_id, period)).get(id),
      some(row),
    )
  }

  prove every (_, row) in found { row.owner == reader.owner }
  prove every (_, row) in found { is_booking_in(row, reader, equipment_id, period) }
  prove every id: (Text, Text) {
    if db.bookings.row(id) is some(row) and is_booking_in(row, reader, equipment_id, period) {
      db.bookings.rows_with(it => it.by_type, (reader.owner, equipment_id, period)).has(id)
    }
  }

  found
}

fn booked_parts(row: Private<Booking>, reader: Reader, equipment_id: Str) -> List<Span> {
  claim every day: Int {
    result.sum(span => away(span, day)) == booked_by(row, reader, equipment_id, day)
  }

  booking = row.read(reader) else panic("the index has each booking under its owner")
  lines = booking.lines.filter(line => line.equipment_id == equipment_id)
  lines.map(line => Span.on(booking.dates, line.quantity))
}

fn lent_in(db: State, firm_id: Str, equipment_id: Str, period: Int, today: Int) -> List<Span> {
  claim has_lent(result, db, firm_id, equipment_id, period, period + 1, today)

  found = db.loans.all_with_key(it => it.lent, (firm_id, equipment_id, period)).to_list()
  proof found_loans_add_up(found, db, firm_id, equipment_id, period, today)
  var spans = List<Span>()
  for at, entry in found {
    invariant every day: Int {
      spans.sum(span => away(span, day)) == found[..at].sum(it => lent_on(it.1, day, today))
    }

    spans.append(lent_parts(entry.1, today))
  }

  spans
}

// ## What a firm plans its own work by
// These walk a range of keys, however far ahead it goes. That's only tested, so never lend by it.

// This leaves out most of what's over before `from_day`, so its answers are only right from then
// on.
pub fn shelf(db: State, reader: Reader, equipment_id: Str, from_day: Int, today: Int) -> Shelf {
  of_type = (reader.owner, equipment_id)
  start = (reader.owner, equipment_id, period_of(from_day))
  bookings = db.bookings.all_by(it => it.by_type).under(of_type).from(start).values()
  lent = db.loans.all_by(it => it.lent).under(of_type).from(start).values()
  borrowed = db.loans.all_by(it => it.borrowed).under(of_type).from(start).values()
  Shelf {
    owned: owned(db, reader, equipment_id),
    booked: bookings.flat_map(row => booked_parts(row, reader, equipment_id)),
    lent: lent.flat_map(loan => lent_parts(loan, today)),
    borrowed: borrowed.flat_map(borrowed_parts),
  }
}
