// Why the rows that the indexes give add up to the same as all of the rows.
part of inventory

type BookingEntry = ((Text, Text), Private<Booking>)

// Whether on each day, these spans add up to the bookings that end from one period up to another.
spec fn has_booked(
  spans: [Span],
  db: State,
  reader: Reader,
  equipment_id: Str,
  from: Int,
  to: Int,
) -> Bool {
  every day: Int {
    spans.sum(span => away(span, day))
      == db.bookings.entries().sum(it => booked_between(it.1, reader, equipment_id, day, from, to))
  }
}

spec fn booked_between(
  row: Private<Booking>,
  reader: Reader,
  equipment_id: Str,
  day: Int,
  from: Int,
  to: Int,
) -> Int {
  booking = row.read(reader) else return 0
  if from <= period_of(booking.dates.last_day()) < to {
    booked_by(row, reader, equipment_id, day)
  } else {
    0
  }
}

// The same for loans.
spec fn has_lent(
  spans: [Span],
  db: State,
  firm_id: Str,
  equipment_id: Str,
  from: Int,
  to: Int,
  today: Int,
) -> Bool {
  every day: Int {
    spans.sum(span => away(span, day)) == db.loans.entries()
      .sum(it => lent_between(it.1, firm_id, equipment_id, day, from, to, today))
  }
}

spec fn lent_between(
  loan: Loan,
  firm_id: Str,
  equipment_id: Str,
  day: Int,
  from: Int,
  to: Int,
  today: Int,
) -> Int {
  if from <= loan.last_period() < to { lent_by(loan, firm_id, equipment_id, day, today) } else { 0 }
}

// Whether these are the firm's bookings of this type that end in this period, each just once.
spec fn are_bookings_in(
  found: [BookingEntry],
  db: State,
  reader: Reader,
  equipment_id: Str,
  period: Int,
) -> Bool {
  found.all_distinct(it => it.0)
    and (every (id, row) in found { identical(db.bookings.row(id), some(row)) })
    and (every (_, row) in found { is_booking_in(row, reader, equipment_id, period) })
    and (every id: (Text, Text) {
      if db.bookings.row(id) is some(row) and is_booking_in(row, reader, equipment_id, period) {
        found.any(it => it.0 == id)
      }
    })
}

spec fn is_booking_in(
  row: Private<Booking>,
  reader: Reader,
  equipment_id: Str,
  period: Int,
) -> Bool {
  row.read(reader) is some(booking)
    and booking.has_key(row.owner, (reader.owner, equipment_id, period))
}

spec fn is_loan_in(loan: Loan, firm_id: Str, equipment_id: Str, period: Int) -> Bool {
  loan.lender_id == firm_id
    and loan.equipment_id == equipment_id
    and loan.canceled_by is none
    and loan.last_period() == period
}

proof fn found_bookings_add_up(
  found: [BookingEntry],
  db: State,
  reader: Reader,
  equipment_id: Str,
  period: Int,
) {
  require are_bookings_in(found, db, reader, equipment_id, period)
  claim every day: Int {
    found.sum(it => booked_by(it.1, reader, equipment_id, day)) == db.bookings.entries()
      .sum(it => booked_between(it.1, reader, equipment_id, day, period, period + 1))
  } by {
    sum_of_found(
      found,
      db.bookings.entries(),
      it => booked_between(it.1, reader, equipment_id, day, period, period + 1),
    )
  }
}

proof fn found_loans_add_up(
  found: [(Text, Loan)],
  db: State,
  firm_id: Str,
  equipment_id: Str,
  period: Int,
  today: Int,
) {
  require found.all_distinct(it => it.0)
  require every (id, loan) in found { identical(db.loans.row(id), some(loan)) }
  require every (_, loan) in found { is_loan_in(loan, firm_id, equipment_id, period) }
  require every id: Text {
    if db.loans.row(id) is some(loan) and is_loan_in(loan, firm_id, equipment_id, period) {
      found.any(it => it.0 == id)
    }
  }

  claim every day: Int {
    found.sum(it => lent_on(it.1, day, today)) == db.loans.entries()
      .sum(it => lent_between(it.1, firm_id, equipment_id, day, period, period + 1, today))
  } by {
    sum_of_found(
      found,
      db.loans.entries(),
      it => lent_between(it.1, firm_id, equipment_id, day, period, period + 1, today),
    )
  }
}

// A booking that ends before `first` is over, and one that ends after `last` hasn't begun.
proof fn other_periods_add_nothing(
  booked: [Span],
  db: State,
  reader: Reader,
  equipment_id: Str,
  dates: Dates,
  first: Int,
  last: Int,
) {
  require first == period_of(dates.out_day())
  require last == period_of(dates.back_day() + max_days + 1)
  require has_booked(booked, db, reader, equipment_id, first, last + 1)
  claim every day in dates.out_day()..=dates.back_day() {
    booked.sum(span => away(span, day))
      == db.bookings.entries().sum(it => booked_by(it.1, reader, equipment_id, day))
  } by {
    sum_same(
      db.bookings.entries(),
      it => booked_between(it.1, reader, equipment_id, day, first, last + 1),
      it => booked_by(it.1, reader, equipment_id, day),
    )
  }
}

// The same goes for a loan, unless it's in the open period.
proof fn other_loans_add_nothing(
  lent: [Span],
  open: [Span],
  db: State,
  firm_id: Str,
  equipment_id: Str,
  dates: Dates,
  first: Int,
  last: Int,
  today: Int,
) {
  require first == period_of(dates.out_day())
  require last == period_of(dates.back_day() + max_days + 1)
  require has_lent(lent, db, firm_id, equipment_id, first, last + 1, today)
  require has_lent(open, db, firm_id, equipment_id, open_period, open_period + 1, today)
  claim every day in dates.out_day()..=dates.back_day() {
    lent.sum(span => away(span, day)) + open.sum(span => away(span, day))
      == db.loans.entries().sum(it => lent_by(it.1, firm_id, equipment_id, day, today))
  } by {
    prove every (_, loan) in db.loans.entries() {
      lent_between(loan, firm_id, equipment_id, day, first, last + 1, today)
          + lent_between(loan, firm_id, equipment_id, day, open_period, open_period + 1, today)
        == lent_by(loan, firm_id, equipment_id, day, today)
    } by {
      if loan.last_period() < period_of(day) { ended_loan_adds_nothing(loan, day, today) }
    }
  }
}

proof fn ended_loan_adds_nothing(loan: Loan, day: Int, today: Int) {
  require loan.last_period() < period_of(day)
  claim lent_on(loan, day, today) == 0
}

// Rows that add nothing can be left out of a sum, and the rest can come in any order.
proof fn sum_of_found<K: Exact, V: Exact>(found: [(K, V)], all: [(K, V)], f: fn((K, V)) -> Int) {
  require found.all_distinct(it => it.0), all.all_distinct(it => it.0)
  require every x in found {
    any y in all { identical(x, y) }
  }

  require every y in all {
    f(y) == 0 or any x in found { identical(x.0, y.0) }
  }

  claim found.sum(f) == all.sum(f)

  if found.size > 0 {
    last = found.size - 1
    if all.find_where(it => identical(it, found[last])) is some(at) {
      distinct_without(all, at, it => it.0)
      sum_without(all, at, f)
      sum_of_found(found[..last], all.without(at), f)
    }
  }
}
