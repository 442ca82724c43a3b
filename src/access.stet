// Who may see and do what. Queries and mutations get their rows from these functions, and don't
// test the user themselves.
import calls
import server/backend { User }
import server/private_rows { Reader }
import ../share/dates { Dates }
import ./commitments { can_spare, could_help, has_yet_to_answer }
import ./inventory
import ./roles { Role }
import ./rows { Booking, Count, Loan, Offer, Reminder, Request, Seat }
import ./shelf { Shelf }
import ./state { State }

pub fn is_coordinator(user: User) -> Bool { user.role >= Role.coordinator.rank() }

// Someone who works at a firm that has been admitted. Only this module can make one, so an export
// can't skip the check, or ask as another firm.
pub check Viewer { pub readonly firm_id: Text, reader: Reader } where reader.owner == firm_id

// The firm that has let this person in, if the coordinator has ever admitted it.
pub spec fn firm_of(db: State, user_id: Text) -> Text? {
  seat = try db.seats.row(user_id)
  standing = (try db.firms.row(seat.firm_id)).standing
  if seat.is_confirmed and standing is :admitted | :suspended { seat.firm_id } else { none }
}

pub fn find_viewer(db: State, user: User) -> Viewer? {
  claim result?.firm_id == firm_of(db, user.id)

  seat = try db.seats.get(user.id)
  firm = try db.firms.get(seat.firm_id)
  if not seat.is_confirmed or firm.standing == :waiting { return none }
  Viewer { firm_id: seat.firm_id, reader: private_rows.read_as(seat.firm_id) }
}

pub fn viewer(db: State, user: User) -> Viewer {
  claim if succeeds { firm_of(db, user.id) == result.firm_id } else { firm_of(db, user.id) is none }

  find_viewer(db, user) else fail calls.forbidden("That's only for firms that are on the board.")
}

// A viewer whose firm may ask, offer and accept. A suspended one only keeps its records.
pub fn trader(db: State, user: User) -> Viewer {
  claim succeeds == (firm_of(db, user.id) is some(id) and db.firms.row(id)?.standing == :admitted)
  claim if succeeds { firm_of(db, user.id) == result.firm_id }

  found = viewer(db, user)
  if not db.is_admitted(found.firm_id) {
    fail calls.forbidden("The coordinator has suspended your firm, so it can't ask or offer.")
  }

  found
}

pub fn check_may_list_equipment(db: State, user: User) {
  if not is_coordinator(user) { _ = viewer(db, user) }
}

// Only a coordinator is told.
pub fn count_waiting_firms(db: State, user: User) -> Int {
  if is_coordinator(user) {
    db.firms.all().values().count(it => it.standing == :waiting)
  } else {
    0
  }
}

// ## People

// The seats of the firm's people and of those who have asked to join it, with their user ids.
pub fn seats(db: State, viewer: Viewer) -> List<(Text, Seat)> {
  claim every (_, seat) in result { seat.firm_id == viewer.firm_id }

  db.seats.all_with_key(it => it.firm, viewer.firm_id).to_list()
}

pub fn seat(db: State, viewer: Viewer, person_id: Str) -> Seat {
  claim succeeds == (db.seats.row(person_id)?.firm_id == viewer.firm_id)

  if db.seats.get(person_id) is some(found) and found.firm_id == viewer.firm_id { return found }
  fail calls.not_found("They're no longer in your firm, or asking to join it.")
}

// ## Stock and bookings
// The Reader stays in this module, and only opens the viewer's own firm's rows.

pub fn Viewer.owned(self, db: State, equipment_id: Str) -> Count {
  inventory.owned(db, @reader, equipment_id)
}

pub fn Viewer.shelf(self, db: State, equipment_id: Str, from_day: Int, today: Int) -> Shelf {
  inventory.shelf(db, @reader, equipment_id, from_day, today)
}

// For claims in other modules, which have no Reader.
pub spec fn Viewer.can_spare(self, db: State, request: Request, quantity: Int, today: Int) -> Bool {
  can_spare(db, @reader, request.equipment_id, request.dates, quantity, today)
}

pub spec fn Viewer.could_help(self, db: State, request: Request, today: Int) -> Bool {
  could_help(db, @reader, request, today)
}

pub fn Viewer.shelf_for(self, db: State, request: Request, today: Int) -> Shelf {
  inventory.shelf_to_lend(db, @reader, request.equipment_id, request.dates, today)
}

pub fn Viewer.spare_for(self, db: State, request: Request, today: Int) -> Int {
  inventory.spare(db, @reader, request.equipment_id, request.dates, today)
}

// Whether the viewer's firm can do without what's out on its loan, if that had these dates.
pub fn Viewer.can_extend(self, db: State, loan: Loan, dates: Dates, today: Int) -> Bool {
  // Late lights already count as lent on every added day.
  needed = if loan.is_late(today) { 0 } else { loan.out() }
  from_day = loan.first_added_day(today)
  inventory.has_free(db, @reader, loan.equipment_id, dates, from_day, needed, today)
}

// With their ids.
pub fn Viewer.bookings(self, db: State) -> List<(Text, Booking)> {
  stored = db.bookings.all().under(@firm_id).to_list()
  stored.map((((_, id), row)) => (copy id, inventory.opened(row, @reader)))
}

pub fn Viewer.booking(self, db: State, id: Str) -> Booking {
  stored = db.bookings.get((@firm_id, id))
    else fail calls.not_found("That booking has been deleted, or isn't your firm's.")
  inventory.opened(stored, @reader)
}

// ## Requests and offers

spec fn is_asker(db: State, viewer: Viewer, request_id: Str) -> Bool {
  db.requests.row(request_id)?.asker_id == viewer.firm_id
}

// With their ids.
pub fn own_requests(db: State, viewer: Viewer) -> List<(Text, Request)> {
  claim every (_, request) in result { request.asker_id == viewer.firm_id }
  claim every id: Text {
    if db.requests.row(id)?.asker_id == viewer.firm_id { result.any(it => it.0 == id) }
  }

  db.requests.all_with_key(it => it.asker, viewer.firm_id).to_list()
}

pub fn own_request(db: State, viewer: Viewer, id: Str) -> Request {
  claim succeeds == is_asker(db, viewer, id)
  claim if succeeds { db.requests.row(id) == result }

  if db.requests.get(id) is some(request) and request.asker_id == viewer.firm_id { return request }
  fail calls.not_found("Your firm has no such request.")
}

fn is_open_to(db: State, viewer: Viewer, request: Request, today: Int) -> Bool {
  request.asker_id != viewer.firm_id
    and request.status(today) == :open
    and db.is_admitted(request.asker_id)
    and db.is_admitted(viewer.firm_id)
}

fn can_help(db: State, viewer: Viewer, request: Request, today: Int) -> Bool {
  claim result == could_help(db, viewer.reader, request, today)

  is_open_to(db, viewer, request, today) and viewer.spare_for(db, request, today) > 0
}

// Whether to mail this firm about a request. A job asks this, so there's no user to ask as.
pub fn should_hear_of(db: State, firm_id: Str, request: Request, today: Int) -> Bool {
  claim result == could_help(db, private_rows.read_as(firm_id), request, today)

  can_help(db, Viewer { firm_id, reader: private_rows.read_as(firm_id) }, request, today)
}

// The partners' requests that the viewer may see, with their ids, soonest first.
pub fn partner_requests(db: State, viewer: Viewer, today: Int) -> List<(Text, Request)> {
  claim every (id, request) in result {
    db.requests.row(id) == request and is_on_board(db, viewer, id, request, today)
  }

  claim every id: Text {
    if db.requests.row(id) is some(request) and is_on_board(db, viewer, id, request, today) {
      result.any(it => it.0 == id)
    }
  }

  current = db.requests.all_by(it => it.out_day).from(today).to_list()
  current.filter(((id, request)) => {
    can_help(db, viewer, request, today)
      or (request.asker_id != viewer.firm_id and db.offers.has((id, viewer.firm_id)))
  })
}

// A firm that has made an offer is told what has become of it, even if the request is then closed
// or either firm is suspended.
pub spec fn is_on_board(db: State, viewer: Viewer, id: Text, request: Request, today: Int) -> Bool {
  has_offered = db.offers.row((id, viewer.firm_id)) is not none
  request.asker_id != viewer.firm_id
    and today < request.dates.first.day_number()
    and (has_offered or could_help(db, viewer.reader, request, today))
}

// Every refusal has the same words, so that a firm learns nothing of a request that it can't see.
pub fn request_to_help(db: State, viewer: Viewer, id: Str, today: Int) -> Request {
  claim succeeds
    == (db.requests.row(id) is some(saved) and could_help(db, viewer.reader, saved, today))
  claim if succeeds { db.requests.row(id) == result }

  if db.requests.get(id) is some(request) and can_help(db, viewer, request, today) {
    return request
  }

  fail calls.not_found("That request is no longer open, or you can't spare any on its dates.")
}

// The most that the viewer could offer now, given what it can spare.
pub fn most_to_offer(db: State, viewer: Viewer, request: Request, spare: Int, today: Int) -> Int {
  if is_open_to(db, viewer, request, today) { min(spare, request.still_needed()) } else { 0 }
}

pub fn find_own_offer(db: State, viewer: Viewer, request_id: Str) -> Offer? {
  claim result == db.offers.row((request_id, viewer.firm_id))

  db.offers.get((request_id, viewer.firm_id))
}

pub fn own_offer(db: State, viewer: Viewer, request_id: Str) -> Offer {
  find_own_offer(db, viewer, request_id) else fail calls.not_found(
    "That offer has already been accepted or withdrawn. Check your loans."
  )
}

// The offers on one of the viewer's requests, with their lenders' ids.
pub fn offers_received(db: State, viewer: Viewer, request_id: Str) -> List<(Text, Offer)> {
  claim succeeds == is_asker(db, viewer, request_id)
  claim if succeeds {
    every (lender_id, offer) in result { db.offers.row((request_id, lender_id)) == offer }
  }

  _ = own_request(db, viewer, request_id)
  db.offers.all().under(request_id).map(row => (row.key().1, row.value()))
}

pub fn offer_received(db: State, viewer: Viewer, request_id: Str, lender_id: Str) -> Offer {
  claim succeeds
    == (is_asker(db, viewer, request_id)
      and db.offers.row((request_id, lender_id))?.is_declined == false)
  claim if succeeds { db.offers.row((request_id, lender_id)) == result }

  _ = own_request(db, viewer, request_id)
  if db.offers.get((request_id, lender_id)) is some(offer) and not offer.is_declined {
    return offer
  }

  fail calls.not_found("That offer has been withdrawn, or has already been answered.")
}

// Whether an offer to the viewer was made on the note that the request has now, and its lender can
// still spare all of it. This is all that a reply ever says of another firm's stock, and it takes
// no quantity that the asker could vary.
pub fn offer_stands(
  db: State,
  viewer: Viewer,
  request_id: Str,
  lender_id: Str,
  today: Int,
) -> Bool {
  claim result
    == (db.requests.row(request_id) is some(asked)
      and asked.asker_id == viewer.firm_id
      and db.offers.row((request_id, lender_id)) is some(made)
      and made.made_on(asked) == asked.note
      and db.firms.row(lender_id)?.standing == :admitted
      and can_spare(
        db,
        private_rows.read_as(lender_id),
        asked.equipment_id,
        asked.dates,
        made.quantity,
        today,
      ))

  request = db.requests.get(request_id) else return false
  offer = db.offers.get((request_id, lender_id)) else return false
  if request.asker_id != viewer.firm_id or not db.is_admitted(lender_id) { return false }
  if offer.is_on_hold(request) { return false }
  lender = private_rows.read_as(lender_id)
  offer.quantity <= inventory.spare(db, lender, request.equipment_id, request.dates, today)
}

// ## Reminders

pub fn last_reminder(db: State, viewer: Viewer, request_id: Str) -> Reminder? {
  claim succeeds == is_asker(db, viewer, request_id)
  claim if succeeds { result == db.reminders.row(request_id) }

  _ = own_request(db, viewer, request_id)
  db.reminders.get(request_id)
}

// The ids of the admitted partners that have neither an offer on the viewer's request nor a loan
// from it. The asker is told how many there are, so this mustn't go by who can help.
pub fn unanswered_partners(db: State, viewer: Viewer, request_id: Str) -> List<Text> {
  claim succeeds == is_asker(db, viewer, request_id)
  claim if succeeds {
    every id: Text { result.has(id) == has_yet_to_answer(db, id, request_id) }
  }

  agreed = loans_for_request(db, viewer, request_id)
  db.firms.all().keys().filter(id => {
    id != viewer.firm_id
      and db.is_admitted(id)
      and not db.offers.has((request_id, id))
      and not agreed.any(((_, loan)) => loan.lender_id == id)
  })
}

// ## Loans

spec fn is_party(viewer: Viewer, loan: Loan) -> Bool {
  viewer.firm_id == loan.lender_id or viewer.firm_id == loan.borrower_id
}

// Those in which the viewer's firm lends or borrows, with their ids.
pub fn own_loans(db: State, viewer: Viewer) -> List<(Text, Loan)> {
  claim every (_, loan) in result { is_party(viewer, loan) }
  claim every id: Text {
    if db.loans.row(id) is some(loan) and is_party(viewer, loan) { result.any(it => it.0 == id) }
  }

  db.loans.all_with_key(it => it.firm, viewer.firm_id).to_list()
}

pub fn loans_for_request(db: State, viewer: Viewer, request_id: Str) -> List<(Text, Loan)> {
  claim succeeds == is_asker(db, viewer, request_id)
  claim if succeeds {
    every (_, loan) in result { loan.request_id == request_id }
  }

  claim if succeeds {
    every id: Text {
      if db.loans.row(id) is some(loan) and loan.request_id == request_id { result.has((id, loan)) }
    }
  }

  _ = own_request(db, viewer, request_id)
  db.loans.all_with_key(it => it.request, request_id).to_list()
}

// How many the viewer's firm has agreed to lend for a partner's request.
pub fn quantity_lent_for(db: State, viewer: Viewer, request_id: Str) -> Int {
  agreed = db.loans.all_with_key(it => it.request, request_id).values()
  agreed
    .filter(it => it.lender_id == viewer.firm_id and it.canceled_by is none)
    .sum(it => it.quantity)
}

pub fn own_loan(db: State, viewer: Viewer, id: Str) -> Loan {
  claim succeeds == (db.loans.row(id) is some(saved) and is_party(viewer, saved))
  claim if succeeds { db.loans.row(id) == result }

  if db.loans.get(id) is some(loan)
      and (loan.lender_id == viewer.firm_id or loan.borrower_id == viewer.firm_id) {
    return loan
  }

  fail calls.not_found("Your firm has no such loan.")
}

// A loan that the viewer's firm is the lender of.
pub fn lent_loan(db: State, viewer: Viewer, id: Str) -> Loan {
  claim succeeds == (db.loans.row(id)?.lender_id == viewer.firm_id)
  claim if succeeds { db.loans.row(id) == result }

  loan = own_loan(db, viewer, id)
  if loan.lender_id != viewer.firm_id { fail calls.forbidden("Only the lender can do that.") }
  loan
}

// A loan that the viewer's firm is the borrower of.
pub fn borrowed_loan(db: State, viewer: Viewer, id: Str) -> Loan {
  claim succeeds == (db.loans.row(id)?.borrower_id == viewer.firm_id)
  claim if succeeds { db.loans.row(id) == result }

  loan = own_loan(db, viewer, id)
  if loan.borrower_id != viewer.firm_id { fail calls.forbidden("Only the borrower can do that.") }
  loan
}

pub fn check_may_extend(db: State, loan: Loan) {
  claim succeeds == (db.is_admitted(loan.lender_id) and db.is_admitted(loan.borrower_id))

  if not db.is_admitted(loan.lender_id) or not db.is_admitted(loan.borrower_id) {
    fail calls.forbidden("A loan can't be extended while either of its firms is suspended.")
  }
}
