// The first screen: what a firm has to deal with, and whom it can help.
import server/backend { Now, ServerZone, User }
import ./access { Viewer }
import ./calendar
import ./equipment { EquipmentType }
import ./lending { PartnerRequest }
import ./loans { ListedLoan }
import ./requests { ListedRequest }
import ./rows { Request }
import ./shelf { Shelf, Span }
import ./shortages { Shortage }
import ./state { State }

// `jobs` are the firm's bookings of that type on those days, and `request_id` is an open request
// that it has already posted for some of them. `unasked` is the first part that its open requests
// wouldn't make up for, and that it's not too late to borrow for.
pub data Shortfall {
  equipment_id: Text,
  equipment: Text,
  shortage: Shortage,
  jobs: List<Text>,
  request_id: Text?,
  unasked: Shortage?,
}

// The next time that a loan travels.
pub data Trip { loan: ListedLoan, day: Int, is_outward: Bool }

pub data Overview {
  is_suspended: Bool,
  has_stock: Bool,
  people_asking: Int,
  late_loans: List<ListedLoan>,
  asks_to_answer: Int,
  shortfalls: List<Shortfall>,
  open_requests: List<ListedRequest>,
  trips: List<Trip>,
  partner_requests: List<PartnerRequest>,
}

// What the firm would still lack from tomorrow on, if these open requests were all filled.
fn left_unasked(take shelf: Shelf, requests: [(Text, Request)], today: Int) -> List<Shortage> {
  for (_, request) in requests {
    shelf.borrowed.push(Span.on(request.dates, request.still_needed()))
  }

  shortages.find(shelf, today + 1)
}

fn shortfalls(db: State, viewer: Viewer, today: Int) -> List<Shortfall> {
  bookings = viewer.bookings(db)
  open = access.own_requests(db, viewer).filter(((_, request)) => request.status(today) == :open)
  var found = List<Shortfall>()
  for kind in equipment.all_types(db) {
    shelf = viewer.shelf(db, kind.id, today, today)
    lacking = shortages.find(shelf, today)
    if lacking.is_empty() { continue }
    asked = open.filter(((_, it)) => it.equipment_id == kind.id)
    unasked = left_unasked(shelf, asked, today)
    for shortage in lacking {
      jobs = bookings.filter(
        ((_, it)) => it.quantity_of(kind.id) is not none and shortage.meets(it.dates)
      )
      found.push(Shortfall {
        equipment_id: kind.id,
        equipment: kind.name,
        shortage,
        jobs: jobs.map(((_, booking)) => Text(booking.title)),
        request_id: asked.first_where(((_, it)) => shortage.meets(it.dates))?.0,
        unasked: unasked.first_where(it => shortage.has_day(it.first_day)),
      })
    }
  }

  found.sort_by(it => it.shortage.first_day)
  found
}

// Those of the next seven days, and enough later ones to make five, soonest first.
fn next_trips(current: [ListedLoan], today: Int) -> List<Trip> {
  var trips = current.filter_map(loan => match loan.stage {
    :agreed | :going_out => some(Trip { loan, day: loan.dates.out_day(), is_outward: true })
    :on_loan | :coming_back => some(Trip { loan, day: loan.dates.back_day(), is_outward: false })
    else => none
  })

  trips.sort_by(it => it.day)
  trips.truncate(max(5, trips.count(it => it.day < today + 7)))
  trips
}

// This is none for someone whose firm isn't on the board, who gets a welcome instead.
export query overview(user: User, db: State, now: Now, zone: ServerZone) -> Overview? {
  viewer = try access.find_viewer(db, user)
  today = calendar.today(now, zone)
  current = loans.listed(db, viewer, today, false)
  Overview {
    is_suspended: not db.is_admitted(viewer.firm_id),
    has_stock: db.stock.count_under(viewer.firm_id) > 0,
    people_asking: access.seats(db, viewer).count(((_, seat)) => not seat.is_confirmed),
    late_loans: current.filter(it => it.stage == :late),
    asks_to_answer: current.count(it => it.direction == :lending and it.tracking.ask is not none),
    shortfalls: shortfalls(db, viewer, today),
    open_requests: requests.listed(db, viewer, today, false)
      .filter(it => it.request.status == :open),
    trips: next_trips(current, today),
    partner_requests: lending.listed(db, viewer, today),
  }
}
