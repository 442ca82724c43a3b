import time
import ../share/dates { Day }
import ./helpers/in_march { days }

test "the spare is the lowest on any day, and not what's left after adding up the bookings" {
  shelf = Shelf {
    owned: 20,
    booked: [Span.on(days(10, 11), 8), Span.on(days(13, 14), 5), Span.on(days(14, 15), 4)],
  }

  expect shelf.spare(days(10, 15)) == 11
  expect shelf.spare(days(10, 12)) == 12
}

test "a booking on either transport day counts, and one a day further off doesn't" {
  shelf = Shelf { owned: 20, booked: [Span.on(days(10, 12), 8)] }
  expect shelf.spare(days(each(7, 9), 9)) == 12
  expect shelf.spare(days(13, each(13, 20))) == 12
  expect shelf.spare(days(5, 8)) == 20 and shelf.spare(days(14, 16)) == 20
}

test "two loans of the same lights need two clear days between them" {
  shelf = Shelf { owned: 20, lent: [Span.lent(days(10, 12), 20)] }
  expect shelf.spare(days(14, 16)) == 0 and shelf.spare(days(15, 16)) == 20
  expect shelf.spare(days(5, 8)) == 0 and shelf.spare(days(5, 7)) == 20
}

test "a firm that's overbooked, owns none or has only borrowed some can spare none" {
  expect Shelf { owned: 4, booked: [Span.on(days(10, 10), 9)] }.spare(days(10, 10)) == 0
  expect Shelf {}.spare(days(10, 10)) == 0
  expect Shelf { borrowed: [Span.on(days(1, 20), 9)] }.spare(days(10, 10)) == 0
}

test "a transport day may be in another month or year" {
  new_year: Day = time.Date.of(2028, 1, 1) else never
  eve: Day = time.Date.of(2027, 12, 31) else never
  shelf = Shelf { owned: 5, booked: [Span.on(Dates { first: eve, last: eve }, 2)] }
  expect shelf.spare(Dates { first: new_year, last: new_year }) == 3
}
