// How many of one type of equipment a firm has free. A day is a `time.Date.day_number`.
import ../share/dates { Dates }
import ./rows { Count, Quantity }

// What has become of some of a loan's lights.
pub type Ending = by_dates | checked_in(day: Int) | written_off(day: Int) | late

// Some equipment that's spoken for, by a booking or by part of a loan.
pub data Hold { dates: Dates, quantity: Quantity, ending: Ending = :by_dates }

// A lender is without its equipment on the transport days too. Late lights have no last day.
pub fn Hold.last_lent_day(self) -> Int? {
  match @ending {
    :by_dates => @dates.back_day()
    :checked_in(day) => day
    :written_off(day) => day - 1
    :late => none
  }
}

fn Hold.is_lent_on(self, day: Int) -> Bool {
  @dates.out_day() <= day and day <= (@last_lent_day() else day)
}

pub fn Hold.last_borrowed_day(self) -> Int {
  match @ending {
    :by_dates | :late => @dates.last_day()
    :checked_in(day) | :written_off(day) => min(day - 1, @dates.last_day())
  }
}

// All that a firm has and has promised of one type.
pub data Shelf {
  owned: Count = 0,
  booked: List<Hold> = [],
  lent: List<Hold> = [],
  borrowed: List<Hold> = [],
}

pub fn Shelf.booked_on(self, day: Int) -> Int {
  @booked.sum(it => if it.dates.first_day() <= day <= it.dates.last_day() {
    it.quantity
  } else {
    0
  })
}

pub fn Shelf.borrowed_on(self, day: Int) -> Int {
  @borrowed.sum(it => if it.dates.first_day() <= day <= it.last_borrowed_day() {
    it.quantity
  } else {
    0
  })
}

pub fn Shelf.lent_on(self, day: Int) -> Int {
  @lent.sum(it => if it.is_lent_on(day) { it.quantity } else { 0 })
}

// This is negative if the firm has promised more than it owns. It leaves out what's borrowed, so
// that nobody lends on a partner's equipment.
pub fn Shelf.free_on(self, day: Int) -> Int {
  claim result == @owned - promised(self, day)

  @owned - @booked_on(day) - @lent_on(day)
}

// What the firm has left for its own jobs, counting what it borrows. It's negative if it's short.
pub fn Shelf.left_on(self, day: Int) -> Int { @free_on(day) + @borrowed_on(day) }

// The lowest on any of these days that isn't over, or none if they all are.
pub fn Shelf.least_left(self, dates: Dates, today: Int) -> Int? {
  first_day = max(dates.first_day(), today)
  if first_day > dates.last_day() { return none }
  var least = @left_on(first_day)
  for day in first_day..=dates.last_day() { least = min(least, @left_on(day)) }
  least
}

// How many the firm could lend for these dates.
pub fn Shelf.spare(self, dates: Dates) -> Int {
  // It's the lowest on any day of the loan, including its transport days, and is never negative.
  spec first = dates.first.day_number() - 1
  spec last = dates.last.day_number() + 1
  claim every day in first..=last { result <= max(0, @owned - promised(self, day)) }
  claim any day in first..=last { result == max(0, @owned - promised(self, day)) }

  var lowest = @free_on(dates.out_day())
  for day in dates.first_day()..=dates.back_day() { lowest = min(lowest, @free_on(day)) }
  max(0, lowest)
}

// ## What's proved

// What a firm needs on a day, in the brief's terms. It shares no code with what it checks.
pub spec fn promised(shelf: Shelf, day: Int) -> Int {
  shelf.booked.sum(hold => taken(hold, day)) + shelf.lent.sum(hold => away(hold, day))
}

// By a booking.
pub spec fn taken(hold: Hold, day: Int) -> Int {
  is_too_early = day < hold.dates.first.day_number()
  is_too_late = day > hold.dates.last.day_number()
  if is_too_early or is_too_late { 0 } else { hold.quantity }
}

// On a loan.
pub spec fn away(hold: Hold, day: Int) -> Int {
  is_over = match hold.ending {
    :by_dates => day > hold.dates.last.day_number() + 1
    :checked_in(on) => day > on
    :written_off(on) => day >= on
    :late => false
  }

  if day < hold.dates.first.day_number() - 1 or is_over { 0 } else { hold.quantity }
}

// The harm that mustn't happen: on no day at all does lending what's spare leave a firm needing
// more than it owns, or make it any shorter than it was.
pub proof fn lending_the_spare_never_overbooks(before: Shelf, loan: Hold, after: Shelf, day: Int) {
  require loan.quantity <= before.spare(loan.dates)
  require loan.ending == :by_dates
  require after.owned == before.owned and after.booked == before.booked
  require after.lent == before.lent + [loan]
  claim promised(after, day) <= max(before.owned, promised(before, day))
}
