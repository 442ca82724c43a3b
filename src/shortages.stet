// The days on which a firm has promised more than it has.
import ../share/dates { Dates }
import ./shelf { Shelf }

// An unbroken run of days on which the firm is short. `quantity` is the most on any of them.
// Late lights can leave it with no last day.
pub data Shortage { first_day: Int, last_day: Int?, quantity: Int }

pub fn Shortage.has_day(self, day: Int) -> Bool { @first_day <= day <= (@last_day else day) }

pub fn Shortage.meets(self, dates: Dates) -> Bool {
  @first_day <= dates.last_day() and @has_day(max(@first_day, dates.first_day()))
}

// Those from `from_day` on, soonest first.
pub fn find(shelf: Shelf, from_day: Int) -> List<Shortage> {
  var found = List<Shortage>()
  starts = days_of_change(shelf, from_day)
  for i, first_day in starts {
    var shortage = Shortage {
      first_day,
      last_day: starts.get(i + 1).map(next => next - 1),
      quantity: -shelf.left_on(first_day),
    }

    if shortage.quantity <= 0 { continue }
    if found.last()?.last_day == shortage.first_day - 1 and found.pop() is some(earlier) {
      shortage.first_day = earlier.first_day
      shortage.quantity = max(shortage.quantity, earlier.quantity)
    }

    found.push(shortage)
  }

  found
}

// `from_day`, and each later day on which a span begins or has just ended, in order. Going by these
// keeps the work small however far ahead a booking is.
fn days_of_change(shelf: Shelf, from_day: Int) -> List<Int> {
  var days: List<Int> = [from_day]
  for span in shelf.booked + shelf.lent + shelf.borrowed {
    days.push(span.first_day)
    if span.last_day is some(last) { days.push(last + 1) }
  }

  days.retain(day => day >= from_day)
  days.sort()
  days.dedup()
  days
}
