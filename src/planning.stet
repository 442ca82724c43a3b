// What a firm has on its own shelves, day by day.
import fields
import server/backend { Now, ServerZone, User }
import ../share/dates { Dates, Day, calendar_days, date_of }
import ./access
import ./calendar
import ./equipment
import ./shelf { Shelf, Span }
import ./state { State }

// `left` is what's owned or borrowed, less what's booked or lent.
pub data DayFigures { booked: Int, lent: Int, borrowed: Int, left: Int }

pub data CalendarRow { key id: Text, name: Text, owned: Int, days: List<DayFigures> }

pub data Calendar { first_day: Int, rows: List<CalendarRow> }

pub CalendarRow is fields.Fields

fn DayFigures.new(shelf: Shelf, day: Int) -> DayFigures {
  DayFigures {
    booked: shelf.booked_on(day),
    lent: shelf.lent_on(day),
    borrowed: shelf.borrowed_on(day),
    left: shelf.left_on(day),
  }
}

// Gives each type that the firm owns, or has anything to do with in these weeks. They begin this
// Monday, unless there's a `start`.
export query weeks(user: User, db: State, now: Now, zone: ServerZone, start: Day?) -> Calendar {
  (viewer, today) = (access.viewer(db, user), calendar.today(now, zone))
  first_day = start?.day_number() else date_of(today).monday().day_number()
  var rows = equipment.all_types(db).map(kind => {
    shelf = viewer.shelf(db, kind.id, first_day, today)
    days = List.filled_by(calendar_days, i => DayFigures(shelf, first_day + i))
    CalendarRow { id: kind.id, name: kind.name, owned: shelf.owned, days }
  })

  rows.retain(row => row.owned > 0 or row.days.any(it => it.booked + it.lent + it.borrowed > 0))
  Calendar { first_day, rows }
}

// The most of one type that a booking could take without leaving the firm short, which is negative
// if it's short already, and none if the dates have passed. The booking that's being edited doesn't
// count against itself.
export query available(
  user: User,
  db: State,
  now: Now,
  zone: ServerZone,
  equipment_id: Text,
  dates: Dates,
  booking_id: Text?,
) -> Int? {
  (viewer, today) = (access.viewer(db, user), calendar.today(now, zone))
  var shelf = viewer.shelf(db, equipment_id, dates.first_day(), today)
  if booking_id is some(id) {
    booking = viewer.booking(db, id)
    own = booking.quantity_of(equipment_id).map(quantity => Span.on(booking.dates, quantity))
    if shelf.booked.find_where(it => it == own) is some(position) {
      _ = shelf.booked.remove(position)
    }
  }

  shelf.least_left(dates, today)
}
