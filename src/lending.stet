// The partners' requests that a firm can help with, and its offers on them.
import calls { Edit, Seen }
import server/backend { ServerZone, Tx, User }
import ../share/dates { Dates }
import ./access { Viewer }
import ./calendar
import ./equipment
import ./firms
import ./notices { News }
import ./rows { FirmDetails, Note, Offer, Quantity, Request }
import ./state { State }

pub data Terms { quantity: Quantity, note: Note }

// An offer is `too_many` if its firm has less to spare than when it was made, `suspended` while
// either firm is, and `on_hold` while the request has another note than the one that it was made
// on.
pub type OfferState = waiting | declined | too_many | filled | closed | suspended | on_hold

// `earlier_note` is the note that the offer was made on, if the request now has another.
pub data OwnOffer { terms: Terms, state: OfferState, earlier_note: Note?, revision: Text }

// The fields from `spare` on are the viewer's own. `free_by_day` includes both transport days, and
// `most` is the most that they could offer now.
pub data PartnerRequest {
  key id: Text,
  asker: FirmDetails,
  equipment: Text,
  dates: Dates,
  note: Note,
  still_needed: Int,
  spare: Int,
  free_by_day: List<Int>,
  most: Int,
  already_lent: Int,
  offer: OwnOffer?,
}

fn Terms.new(offer: Offer) -> Terms { Terms { quantity: offer.quantity, note: offer.note } }

fn offer_state(
  db: State,
  viewer: Viewer,
  request: Request,
  offer: Offer,
  today: Int,
) -> OfferState {
  if offer.is_declined { return :declined }
  if request.is_closed { return :closed }
  if request.still_needed() == 0 { return :filled }
  if not db.is_admitted(viewer.firm_id) or not db.is_admitted(request.asker_id) {
    return :suspended
  }

  if offer.is_on_hold(request) { return :on_hold }
  if offer.quantity > viewer.spare_for(db, request, today) { :too_many } else { :waiting }
}

fn PartnerRequest.new(
  db: State,
  viewer: Viewer,
  id: Str,
  request: Request,
  today: Int,
) -> PartnerRequest {
  claim if succeeds {
    result.id == id and shows_own_figures(result, db, viewer, request, today)
  }

  (out_day, back_day) = (request.dates.out_day(), request.dates.back_day())
  shelf = viewer.shelf_for(db, request, today)
  spare = shelf.spare(request.dates)
  PartnerRequest {
    id,
    asker: firms.find(db, request.asker_id).details,
    equipment: equipment.name_of(db, request.equipment_id),
    dates: request.dates,
    note: request.note,
    still_needed: request.still_needed(),
    spare,
    free_by_day: List.filled_by(back_day - out_day + 1, i => max(0, shelf.free_on(out_day + i))),
    most: access.most_to_offer(db, viewer, request, spare, today),
    already_lent: access.quantity_lent_for(db, viewer, id),
    offer: access.find_own_offer(db, viewer, id).map(offer => OwnOffer {
      terms: Terms(offer),
      state: offer_state(db, viewer, request, offer, today),
      earlier_note: if offer.is_on_hold(request) { offer.made_on(request) } else { none },
      revision: offer.revision,
    }),
  }
}

// The board says that a firm can spare just what it can, and lets it offer just what it may.
spec fn shows_own_figures(
  shown: PartnerRequest,
  db: State,
  viewer: Viewer,
  request: Request,
  today: Int,
) -> Bool {
  every quantity in 1..=99_999 {
    (quantity <= shown.spare) == viewer.can_spare(db, request, quantity, today)
      and (quantity <= shown.most) == may_offer(db, viewer, request, quantity, today)
  }
}

spec fn may_offer(db: State, viewer: Viewer, request: Request, quantity: Int, today: Int) -> Bool {
  viewer.could_help(db, request, today)
    and viewer.can_spare(db, request, quantity, today)
    and request.filled + quantity <= request.quantity
}

// The soonest come first.
pub fn listed(db: State, viewer: Viewer, today: Int) -> List<PartnerRequest> {
  claim if succeeds {
    every shown in result {
      db.requests.row(shown.id) is some(request)
        and access.is_on_board(db, viewer, shown.id, request, today)
        and shows_own_figures(shown, db, viewer, request, today)
    }
  }

  claim if succeeds {
    every id: Text {
      if db.requests.row(id) is some(request)
          and access.is_on_board(db, viewer, id, request, today) {
        result.any(shown => shown.id == id)
      }
    }
  }

  visible = access.partner_requests(db, viewer, today)
  visible.map(((id, request)) => PartnerRequest(db, viewer, id, request, today))
}

fn save_offer(
  edit db: State,
  edit tx: Tx,
  viewer: Viewer,
  request_id: Str,
  seen_note: Seen<Note>,
  terms: Terms,
  today: Int,
) {
  claim succeeds
    == ((old db).requests.row(request_id) is some(asked)
      and asked.note == seen_note.value
      and may_offer(old db, viewer, asked, terms.quantity, today))
  claim if succeeds {
    db.offers.row((request_id, viewer.firm_id)) is some(made)
      and made == Offer {
        quantity: terms.quantity,
        note: terms.note,
        made_at: old tx.now,
        request_note: seen_note.value,
        revision: made.revision,
      }
  }

  request = access.request_to_help(db, viewer, request_id, today)
  seen_note.check_unchanged(
    request.note,
    message: "The request's note has changed. Read the new one before you offer.",
  )
  spare = viewer.spare_for(db, request, today)
  if terms.quantity > spare {
    fail calls.invalid("You can only spare {spare} on these dates.", field: "quantity")
  }

  if terms.quantity > request.still_needed() {
    fail calls.invalid("They only need {request.still_needed()} more.", field: "quantity")
  }

  // The proof that nobody offers more than they can spare starts from this.
  prove db.requests.get(request_id) is some(saved)
    and terms.quantity <= viewer.spare_for(db, saved, today)
  offer = Offer {
    quantity: terms.quantity,
    note: terms.note,
    made_at: tx.now,
    request_note: request.note,
    revision: tx.new_id(),
  }

  db.record_day(tx, today)
  db.offers.put((request_id, viewer.firm_id), offer)
  news = News { request_id, from_firm_id: viewer.firm_id, event: :offer(terms.quantity) }
  notices.tell_firm(db, edit tx, request.asker_id, news)
}

export mutation offer(
  user: User,
  edit db: State,
  edit tx: Tx,
  zone: ServerZone,
  request_id: Text,
  seen_note: Seen<Note>,
  terms: Terms,
) {
  claim succeeds
    == (access.find_viewer(old db, user) is some(viewer)
      and (old db).offers.row((request_id, viewer.firm_id)) is none
      and (old db).requests.row(request_id) is some(request)
      and request.note == seen_note.value
      and may_offer(old db, viewer, request, terms.quantity, calendar.today(old tx.now, zone)))

  viewer = access.trader(db, user)
  if access.find_own_offer(db, viewer, request_id) is some(earlier) {
    fail calls.invalid("Your firm has already offered {earlier.quantity}. Change that instead.")
  }

  save_offer(edit db, edit tx, viewer, request_id, seen_note, terms, calendar.today(tx.now, zone))
}

// This needs the offer to be there still, or a change that crossed with its acceptance would make a
// second one. To confirm an offer on a new note, the page sends its terms unchanged.
export mutation revise(
  user: User,
  edit db: State,
  edit tx: Tx,
  zone: ServerZone,
  request_id: Text,
  seen_note: Seen<Note>,
  change: Edit<Terms>,
) -> Terms {
  claim if succeeds { (old db).requests.row(request_id)?.note == seen_note.value }

  viewer = access.trader(db, user)
  terms = change.over(Terms(access.own_offer(db, viewer, request_id)))
  save_offer(edit db, edit tx, viewer, request_id, seen_note, terms, calendar.today(tx.now, zone))
  terms
}

// `seen` is the offer's revision, since a later offer may have just the same terms.
export mutation withdraw(user: User, edit db: State, request_id: Text, seen: Seen<Text>) {
  claim succeeds
    == (access.firm_of(old db, user.id) is some(firm_id)
      and (old db).offers.row((request_id, firm_id))?.revision == seen.value)

  // This is the harm that mustn't happen: losing any offer but the one that was shown.
  claim every key: (Text, Text) {
    if (old db).offers.row(key) is some(saved) and db.offers.row(key) != saved {
      key.0 == request_id
        and key.1 == access.firm_of(old db, user.id)
        and saved.revision == seen.value
    }
  }

  viewer = access.viewer(db, user)
  seen.check_unchanged(
    access.own_offer(db, viewer, request_id).revision,
    message: "That offer has changed since it was shown. Look at it again first.",
  )
  db.offers.remove((request_id, viewer.firm_id))
}
