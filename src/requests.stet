// A firm's own requests. Nothing here says who can see one, since a firm could then map a partner's
// bookings by asking for different dates.
import calls { Edit, Seen }
import fields
import server/backend { Now, ServerZone, Tx, User }
import ../share/dates { Dates }
import ./access { Viewer }
import ./borrowing
import ./calendar
import ./equipment
import ./notices { News }
import ./rows { Note, Quantity, Request, RequestStatus }
import ./state { State }

// The type is none until one has been chosen in the form.
pub data NewRequest { equipment_id: Text?, quantity: Quantity, dates: Dates, note: Note }

// What can still be changed once partners may have made offers.
pub data Amendment { quantity: Quantity, note: Note }

pub data OwnRequest {
  key id: Text,
  equipment: Text,
  dates: Dates,
  quantity: Quantity,
  filled: Int,
  note: Note,
  status: RequestStatus,
  may_change: Bool,
}

// `offer_count` is how many offers could be accepted now.
pub data ListedRequest { request: OwnRequest, offer_count: Int }

pub ListedRequest is fields.Fields

pub fn OwnRequest.new(db: State, id: Str, request: Request, today: Int) -> OwnRequest {
  OwnRequest {
    id,
    equipment: equipment.name_of(db, request.equipment_id),
    dates: request.dates,
    quantity: request.quantity,
    filled: request.filled,
    note: request.note,
    status: request.status(today),
    may_change: request.is_live(today),
  }
}

// Refuses a call that needs the request to be open. Its callers have their own words for a filled
// one.
pub fn check_is_open(request: Request, today: Int, if_filled: Str) {
  match request.status(today) {
    :filled => fail calls.invalid(if_filled)
    :closed => fail calls.invalid("This request has been closed.")
    :expired => fail calls.invalid("It's too late, since the transport day has passed.")
    :open => {}
  }
}

// A request is over once nothing more can come of it, and its own dates have no more loans to run.
fn is_over(request: Request, today: Int) -> Bool {
  request.status(today) != :open and (request.filled == 0 or request.dates.back_day() < today)
}

// Gives either the requests that are over, latest first, or the rest, soonest first.
pub fn listed(db: State, viewer: Viewer, today: Int, is_past: Bool) -> List<ListedRequest> {
  var found = access.own_requests(db, viewer)
  found.retain(((_, request)) => is_over(request, today) == is_past)
  found.sort_by(((_, request)) => request.dates.first_day())
  if is_past { found.reverse() }
  found.map(((id, request)) => ListedRequest {
    request: OwnRequest(db, id, request, today),
    offer_count: borrowing.waiting_offers(db, viewer, id, today).count(it => it.stands),
  })
}

export query list(
  user: User,
  db: State,
  now: Now,
  zone: ServerZone,
  is_past: Bool,
) -> List<ListedRequest> {
  listed(db, access.viewer(db, user), calendar.today(now, zone), is_past)
}

export query one(user: User, db: State, now: Now, zone: ServerZone, id: Text) -> OwnRequest {
  request = access.own_request(db, access.viewer(db, user), id)
  OwnRequest(db, id, request, calendar.today(now, zone))
}

export mutation post(
  user: User,
  edit db: State,
  edit tx: Tx,
  zone: ServerZone,
  need: NewRequest,
) -> Text {
  viewer = access.trader(db, user)
  equipment_id = need.equipment_id else fail calls.invalid("Choose a type of equipment.")
  equipment.check_in_use(db, equipment_id)
  today = calendar.today(tx.now, zone)
  if need.dates.out_day() < today {
    fail calls.invalid(
      "A loan needs a transport day before it, so it can start tomorrow at the earliest.",
      field: "dates.first",
    )
  }

  id = tx.new_id()
  db.requests.insert(id, Request {
    asker_id: viewer.firm_id,
    equipment_id,
    dates: need.dates,
    quantity: need.quantity,
    note: need.note,
  })

  news = News { request_id: id, from_firm_id: viewer.firm_id, event: :need(today) }
  notices.tell_partners(db, edit tx, news)
  id
}

export mutation amend(
  user: User,
  edit db: State,
  edit tx: Tx,
  zone: ServerZone,
  id: Text,
  change: Edit<Amendment>,
) -> Amendment {
  (viewer, today) = (access.trader(db, user), calendar.today(tx.now, zone))
  saved = access.own_request(db, viewer, id)
  if not saved.is_live(today) {
    fail calls.invalid("That request is over. Post a new one instead.")
  }

  amended = change.over(Amendment { quantity: saved.quantity, note: saved.note })
  if amended.quantity < saved.filled {
    fail calls.invalid(
      "You've already accepted {saved.filled}. Cancel a loan before you ask for fewer.",
      field: "quantity",
    )
  }

  request = Request { ..saved, quantity: amended.quantity, note: amended.note }
  db.requests.put(id, request)
  notices.tell_lenders(db, edit tx, id, saved, request, today)
  amended
}

// Takes a request off the board for good. The loans that it has led to stand.
export mutation close(
  user: User,
  edit db: State,
  now: Now,
  zone: ServerZone,
  seen: Seen<OwnRequest>,
) {
  id = seen.value.id
  saved = access.own_request(db, access.viewer(db, user), id)
  seen.check_unchanged(OwnRequest(db, id, saved, calendar.today(now, zone)))
  db.requests.put(id, Request { ..saved, is_closed: true })
}
