// The days of a booking, a request or a loan.
import time

// The range catches a mistyped year, and leaves room for a transport day on either side.
pub type Day = time.Date where 2000 <= it.year <= 2999, "Check the year."

// Sums are done a day at a time, so this bounds the work that one call can ask for.
pub const max_days = 731

// Both days are included.
pub data Dates { first: Day, last: Day }
  where first.day_number() <= last.day_number(), "The last day can't be before the first.",
    last.day_number() - first.day_number() < max_days, "That's more than two years."

// These count days as `time.Date.day_number` does.
pub fn Dates.first_day(self) -> Int { @first.day_number() }
pub fn Dates.last_day(self) -> Int { @last.day_number() }

// The transport days, on which lent equipment travels to the borrower and back.
pub fn Dates.out_day(self) -> Int { @first_day() - 1 }
pub fn Dates.back_day(self) -> Int { @last_day() + 1 }

pub fn date_of(day: Int) -> time.Date { time.Date.from_day_number(day) }

// How many days the calendar shows at once.
pub const calendar_days = 28
