// How many of one type of equipment a firm has free. A day is a `time.Date.day_number`.
import ../share/dates { Dates }
import ./rows { Count, Quantity }

// Some lights that are booked or on loan, and the days on which they count. Late ones have no last
// day.
pub data Span { first_day: Int, last_day: Int?, quantity: Quantity }

// A booking or a borrower has its equipment on just these dates.
pub fn Span.on(dates: Dates, quantity: Quantity) -> Span {
  Span { first_day: dates.first_day(), last_day: dates.last_day(), quantity }
}

// A lender is without its equipment on the transport days too.
pub fn Span.lent(dates: Dates, quantity: Quantity) -> Span {
  Span { first_day: dates.out_day(), last_day: dates.back_day(), quantity }
}

// All that a firm has and has promised of one type.
pub data Shelf {
  owned: Count = 0,
  booked: List<Span> = [],
  lent: List<Span> = [],
  borrowed: List<Span> = [],
}

fn total_on(spans: [Span], day: Int) -> Int {
  spans.sum(it => if it.first_day <= day <= (it.last_day else day) { it.quantity } else { 0 })
}

pub fn Shelf.booked_on(self, day: Int) -> Int { total_on(@booked, day) }
pub fn Shelf.borrowed_on(self, day: Int) -> Int { total_on(@borrowed, day) }
pub fn Shelf.lent_on(self, day: Int) -> Int { total_on(@lent, day) }

// This is negative if the firm has promised more than it owns. It leaves out what's borrowed, so
// that nobody lends on a partner's equipment.
pub fn Shelf.free_on(self, day: Int) -> Int {
  claim result == @owned - promised(self, day)

  @owned - @booked_on(day) - @lent_on(day)
}

// What the firm has left for its own jobs, counting what it borrows. It's negative if it's short.
pub fn Shelf.left_on(self, day: Int) -> Int { @free_on(day) + @borrowed_on(day) }

// The lowest on any of these days that isn't over, or none if they all are.
pub fn Shelf.least_left(self, dates: Dates, today: Int) -> Int? {
  first_day = max(dates.first_day(), today)
  if first_day > dates.last_day() { return none }
  var least = @left_on(first_day)
  for day in first_day..=dates.last_day() { least = min(least, @left_on(day)) }
  least
}

// How many the firm could lend for these dates.
pub fn Shelf.spare(self, dates: Dates) -> Int {
  // It's the lowest on any day of the loan, including its transport days, and is never negative.
  spec first = dates.first.day_number() - 1
  spec last = dates.last.day_number() + 1
  claim every day in first..=last { result <= max(0, @owned - promised(self, day)) }
  claim any day in first..=last { result == max(0, @owned - promised(self, day)) }

  var lowest = @free_on(dates.out_day())
  for day in dates.first_day()..=dates.back_day() { lowest = min(lowest, @free_on(day)) }
  max(0, lowest)
}

// ## What's proved

// What a firm needs on a day, in the brief's terms. It shares no code with what it checks.
pub spec fn promised(shelf: Shelf, day: Int) -> Int {
  shelf.booked.sum(span => away(span, day)) + shelf.lent.sum(span => away(span, day))
}

// How many of the span's lights are off the shelf on this day.
pub spec fn away(span: Span, day: Int) -> Int {
  is_over = span.last_day is some(last) and day > last
  if day < span.first_day or is_over { 0 } else { span.quantity }
}
