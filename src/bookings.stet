// A firm's own jobs, and the equipment that each takes off its shelves.
import calls { Edit, Seen }
import fields
import server/backend { Now, ServerZone, Tx, User }
import server/private_rows { Private }
import ../share/dates { Dates }
import ./access { Viewer }
import ./calendar
import ./equipment
import ./rows { Booking, BookingLine, Name, Quantity }
import ./shelf { Shelf }
import ./state { State }

// A row of the form. Its type is none until one has been chosen.
pub data Line { key id: Int, equipment_id: Text?, quantity: Quantity }

pub data BookingDetails { title: Name, dates: Dates, lines: List<Line> }
pub data OwnBooking { key id: Text, details: BookingDetails }

// `short` is the most that the firm lacks of this type on any of the booking's remaining days.
pub data ListedLine { equipment: Text, quantity: Int, short: Int }

pub data ListedBooking { key id: Text, title: Text, dates: Dates, lines: List<ListedLine> }

pub ListedBooking is fields.Fields

fn BookingDetails.new(booking: Booking) -> BookingDetails {
  lines = booking.lines.map(it => Line {
    id: it.id,
    equipment_id: it.equipment_id,
    quantity: it.quantity,
  })

  BookingDetails { title: booking.title, dates: booking.dates, lines }
}

fn ListedLine.new(
  db: State,
  line: BookingLine,
  shelf: Shelf,
  dates: Dates,
  today: Int,
) -> ListedLine {
  ListedLine {
    equipment: equipment.name_of(db, line.equipment_id),
    quantity: line.quantity,
    short: max(0, -(shelf.least_left(dates, today) else 0)),
  }
}

// `earlier` is the booking that's being edited. It may keep a date or a type that a new one can't.
fn checked(db: State, details: BookingDetails, earlier: Booking?, today: Int) -> Booking {
  if details.dates.last_day() < today and earlier?.dates != details.dates {
    fail calls.invalid("Those dates have passed.", field: "dates.last")
  }

  if details.lines.is_empty() { fail calls.invalid("Add the equipment that the job needs.") }
  if Set.of(details.lines.map(line => line.id)).size < details.lines.size {
    fail calls.invalid("Each line needs an id of its own.")
  }

  var lines = List<BookingLine>(), listed = Set<Text>()
  for line in details.lines {
    equipment_id = line.equipment_id else fail calls.invalid("Choose a type for each line.")
    name = equipment.find(db, equipment_id).name
    if not listed.add(equipment_id) { fail calls.invalid("{name} is on two lines.") }
    if earlier?.quantity_of(equipment_id) is none { equipment.check_in_use(db, equipment_id) }
    lines.push(BookingLine { id: line.id, equipment_id, quantity: line.quantity })
  }

  Booking { title: details.title, dates: details.dates, lines }
}

fn save(edit db: State, viewer: Viewer, id: Str, take booking: Booking) {
  db.bookings.put((viewer.firm_id, id), Private(viewer.firm_id, booking))
}

// Gives either the bookings that are over, latest first, or the rest, soonest first.
export query list(
  user: User,
  db: State,
  now: Now,
  zone: ServerZone,
  is_past: Bool,
) -> List<ListedBooking> {
  (viewer, today) = (access.viewer(db, user), calendar.today(now, zone))
  var found = viewer.bookings(db)
  found.retain(((_, booking)) => (booking.dates.last_day() < today) == is_past)
  found.sort_by(((_, booking)) => booking.dates.first_day())
  if is_past { found.reverse() }

  // Many bookings have the same types, so each shelf is gathered just once.
  shelves = Map.of(db.equipment.all().keys(), id => (copy id, viewer.shelf(db, id, today, today)))
  found.map(((id, booking)) => ListedBooking {
    id,
    title: booking.title,
    dates: booking.dates,
    lines: booking.lines.map(line => {
      shelf = shelves.get(line.equipment_id) else panic("a rule keeps every type")
      ListedLine(db, line, shelf, booking.dates, today)
    }),
  })
}

export query one(user: User, db: State, id: Text) -> OwnBooking {
  OwnBooking { id, details: BookingDetails(access.viewer(db, user).booking(db, id)) }
}

// A booking may take more than the firm has free, since that's how a need arises.
export mutation add(
  user: User,
  edit db: State,
  edit tx: Tx,
  zone: ServerZone,
  details: BookingDetails,
) -> Text {
  viewer = access.viewer(db, user)
  booking = checked(db, details, none, calendar.today(tx.now, zone))
  id = tx.new_id()
  save(edit db, viewer, id, booking)
  id
}

export mutation update(
  user: User,
  edit db: State,
  now: Now,
  zone: ServerZone,
  id: Text,
  change: Edit<BookingDetails>,
) -> BookingDetails {
  viewer = access.viewer(db, user)
  saved = viewer.booking(db, id)
  details = change.over(BookingDetails(saved))
  save(edit db, viewer, id, checked(db, details, saved, calendar.today(now, zone)))
  details
}

export mutation delete(user: User, edit db: State, seen: Seen<OwnBooking>) {
  viewer = access.viewer(db, user)
  id = seen.value.id
  seen.check_unchanged(OwnBooking { id, details: BookingDetails(viewer.booking(db, id)) })
  db.bookings.remove((viewer.firm_id, id))
}
