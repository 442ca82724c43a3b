// The offers that have been made to a firm, which it accepts or declines.
import calls { Seen }
import server/backend { Now, ServerZone, Tx, User }
import server/private_rows { read_as }
import ./access { Viewer }
import ./calendar
import ./commitments { can_spare }
import ./firms
import ./notices { News }
import ./requests
import ./rows { FirmDetails, Loan, Note, Offer, Quantity, Request }
import ./state { State }

// What a decision is about. If the lender has changed any of it, the asker has to look again.
pub data Proposal {
  request_id: Text,
  lender_id: Text,
  quantity: Quantity,
  note: Note,
  made_at: Moment,
  revision: Text,
}

// `stands` is all that an asker ever learns of a lender's stock. It's false while the offer is on
// hold, waiting for its lender to confirm a change of note.
pub data ReceivedOffer { proposal: Proposal, lender: FirmDetails, stands: Bool, is_on_hold: Bool }

fn Proposal.new(request_id: Str, lender_id: Str, offer: Offer) -> Proposal {
  Proposal {
    request_id,
    lender_id,
    quantity: offer.quantity,
    note: offer.note,
    made_at: offer.made_at,
    revision: offer.revision,
  }
}

// The offers that are waiting for an answer, oldest first. Only an open request has any.
pub fn waiting_offers(
  db: State,
  viewer: Viewer,
  request_id: Str,
  today: Int,
) -> List<ReceivedOffer> {
  request = access.own_request(db, viewer, request_id)
  if request.status(today) != :open { return [] }
  var found = access.offers_received(db, viewer, request_id)
  found.retain(((_, offer)) => not offer.is_declined)
  found.sort_by(((_, offer)) => offer.made_at)
  found.map(((lender_id, offer)) => ReceivedOffer {
    proposal: Proposal(request_id, lender_id, offer),
    lender: firms.find(db, lender_id).details,
    stands: access.offer_stands(db, viewer, request_id, lender_id, today),
    is_on_hold: offer.is_on_hold(request),
  })
}

export query offers(
  user: User,
  db: State,
  now: Now,
  zone: ServerZone,
  request_id: Text,
) -> List<ReceivedOffer> {
  waiting_offers(db, access.viewer(db, user), request_id, calendar.today(now, zone))
}

fn unchanged_offer(db: State, viewer: Viewer, seen: Seen<Proposal>) -> Offer {
  (request_id, lender_id) = (seen.value.request_id, seen.value.lender_id)
  offer = access.offer_received(db, viewer, request_id, lender_id)
  seen.check_unchanged(Proposal(request_id, lender_id, offer))
  offer
}

fn check_can_take(request: Request, offer: Offer, quantity: Quantity, today: Int) {
  // The rules would all hold if everything were refused, so this says exactly what's let through.
  claim succeeds
    == (not request.is_closed
      and today < request.dates.first.day_number()
      and quantity <= offer.quantity
      and request.filled + quantity <= request.quantity)

  requests.check_is_open(request, today, if_filled: "This request has just been filled.")
  if quantity > offer.quantity {
    fail calls.invalid("They only offered {offer.quantity}.", field: "quantity")
  }

  if quantity > request.still_needed() {
    fail calls.invalid("You only need {request.still_needed()} more.", field: "quantity")
  }
}

spec fn may_accept(db: State, firm_id: Str, seen: Proposal, quantity: Int, today: Int) -> Bool {
  request = db.requests.row(seen.request_id) else return false
  offer = db.offers.row((seen.request_id, seen.lender_id)) else return false
  request.asker_id == firm_id
    and db.firms.row(firm_id)?.standing == :admitted
    and db.firms.row(seen.lender_id)?.standing == :admitted
    and not request.is_closed
    and today < request.dates.first.day_number()
    and request.filled + quantity <= request.quantity
    and offer == Offer {
      ..offer,
      quantity: seen.quantity,
      note: seen.note,
      made_at: seen.made_at,
      revision: seen.revision,
      is_declined: false,
    }
    and offer.made_on(request) == request.note
    and quantity <= offer.quantity
    and can_spare(
      db,
      read_as(seen.lender_id),
      request.equipment_id,
      request.dates,
      offer.quantity,
      today,
    )
}

// Turns some or all of an offer into a loan. Changes are made one at a time, so of two that are
// accepted at once, the second is tested against the first one's loan.
export mutation accept(
  user: User,
  edit db: State,
  edit tx: Tx,
  zone: ServerZone,
  seen: Seen<Proposal>,
  quantity: Quantity,
) {
  // The rules would all hold if everything were refused, so this says exactly what's let through.
  claim succeeds
    == (access.firm_of(old db, user.id) is some(firm_id)
      and may_accept(old db, firm_id, seen.value, quantity, calendar.today(old tx.now, zone)))
  claim if succeeds {
    db.requests.row(seen.value.request_id)?.filled
      == ((old db).requests.row(seen.value.request_id)?.filled else 0) + quantity
  }

  // This is the harm that mustn't happen, and says nothing of how the spare is worked out.
  claim if succeeds {
    commitments.leaves_nobody_short(old db, db, calendar.today(old tx.now, zone))
  }

  (viewer, today) = (access.trader(db, user), calendar.today(tx.now, zone))
  (request_id, lender_id) = (seen.value.request_id, seen.value.lender_id)
  request = access.own_request(db, viewer, request_id)
  offer = unchanged_offer(db, viewer, seen)
  check_can_take(request, offer, quantity, today)
  if not access.offer_stands(db, viewer, request_id, lender_id, today) {
    lender = firms.find(db, lender_id).details.name
    if offer.is_on_hold(request) {
      fail calls.invalid("Your note has changed, so {lender} has to confirm its offer first.")
    }

    fail calls.invalid("{lender} can no longer lend what it offered.")
  }

  db.record_day(tx, today)
  db.offers.remove((request_id, lender_id))
  db.requests.put(request_id, Request { ..request, filled: request.filled + quantity })
  db.loans.insert(tx.new_id(), Loan {
    request_id,
    lender_id,
    borrower_id: viewer.firm_id,
    equipment_id: request.equipment_id,
    dates: request.dates,
    quantity,
    note: offer.note,
    request_note: request.note,
  })

  news = News { request_id, from_firm_id: viewer.firm_id, event: :accepted(quantity) }
  notices.tell_firm(db, edit tx, lender_id, news)
}

export mutation decline(user: User, edit db: State, seen: Seen<Proposal>) {
  offer = unchanged_offer(db, access.viewer(db, user), seen)
  db.offers.put((seen.value.request_id, seen.value.lender_id), Offer { ..offer, is_declined: true })
}
