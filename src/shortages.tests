import ./shelf { Span }
import ./helpers/in_march { days, march }

fn shortage(quantity: Int, first: Int, last: Int) -> Shortage {
  Shortage { first_day: march(first).day_number(), last_day: march(last).day_number(), quantity }
}

test "overlapping bookings make one shortage, and borrowing splits it" {
  var shelf = Shelf { owned: 10, booked: [Span.on(days(5, 15), 12), Span.on(days(8, 9), 4)] }
  expect find(shelf, march(1).day_number()) == [shortage(6, 5, 15)]
  expect find(shelf, march(10).day_number()) == [shortage(2, 10, 15)]
  shelf.borrowed.push(Span.on(days(8, 9), 6))
  expect find(shelf, march(1).day_number()) == [shortage(2, 5, 7), shortage(2, 10, 15)]
}

type Small = Int where 1 <= it <= 8
type Kind = booked | lent | borrowed
data Drawn { kind: Kind, quantity: Small, start: Small, length: Small }

test "shortages and the spare match a plain count of each day" (
  owned: Small,
  from: Small,
  drawn: List<Drawn>,
) {
  var shelf = Shelf { owned }, own_left = List.filled(32, Int(owned)), extra = List.filled(32, 0)
  for it in drawn {
    (first, last) = (it.start * 2, it.start * 2 + it.length - 1)
    match it.kind {
      :booked => {
        shelf.booked.push(Span.on(days(first, last), it.quantity))
        for day in first..=last { own_left[day] -= it.quantity }
      }
      :lent => {
        shelf.lent.push(Span.lent(days(first, last), it.quantity))
        for day in (first - 1)..=(last + 1) { own_left[day] -= it.quantity }
      }
      :borrowed => {
        shelf.borrowed.push(Span.on(days(first, last), it.quantity))
        for day in first..=last { extra[day] += it.quantity }
      }
    }
  }

  var expected = List<Shortage>(), run = List<Int>()
  for day in from..=31 {
    short = -(own_left[day] + extra[day])
    if short > 0 {
      run.push(short)
    } else if run.max() is some(most) {
      expected.push(shortage(most, day - run.size, day - 1))
      run.clear()
    }
  }

  expect find(shelf, march(from).day_number()) == expected
  expect shelf.spare(days(from + 1, from + 3)) == max(0, own_left[from..=from + 4].min() else 0)
}
