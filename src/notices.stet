// What a firm's people are told about lending. A notice is queued in the change that causes it, and
// lending_mail.stet sends it later.
import json { Json }
import server/backend { Tx }
import server/jobs
import ./rows { Offer, Request }
import ./state { State }

pub type Event =
  // These have the day on which they were made, by which the firms that can help are found.
  | need(today: Int)
  | reminder(today: Int)

  // These have the quantity of the offer,
  | offer(quantity: Int)
  | on_hold(quantity: Int)
  | reopened(quantity: Int)

  // of the loan,
  | accepted(quantity: Int)
  | canceled(quantity: Int)
  | sent(quantity: Int)

  // or of the lights that were just accounted for.
  | checked_in(quantity: Int)
  | written_off(quantity: Int)

  // These are about an ask to extend.
  | asked(Extension)
  | withdrew(Extension)
  | declined(Extension)
  | agreed(Extension)

// What a mail says of an ask: how many lights were out then, and the number of the last day. It
// isn't an `Ask`, since that has no quantity, and mail that's queued has this layout.
pub data Extension { quantity: Int, last_day: Int }

// What one firm has done about a request. A step of a sent loan names that loan.
pub data News { request_id: Text, from_firm_id: Text, event: Event, loan_id: Text? = none }

pub data Notice { news: News, firm_id: Text, user_id: Text }

Extension is Json { is_saved = true }

Event is Json {
  is_saved = true
  on_hold as "note_changed"
}

News is Json { is_saved = true }
pub Notice is Json { is_saved = true }

pub data Notices {}

pub Notices is jobs.Queue {
  name = "notices"
  Value = Notice
}

pub fn tell_firm(db: State, edit tx: Tx, firm_id: Str, news: News) {
  for user_id in db.seats.all_with_key(it => it.firm, firm_id).keys() {
    Notices {}.add(edit tx, news.from_firm_id, Notice { news, firm_id, user_id })
  }
}

// Every firm gets a notice, and those that can't help are dropped later. So the time that posting
// takes says nothing about who has stock.
pub fn tell_partners(db: State, edit tx: Tx, news: News) {
  for firm_id in db.firms.all().keys() { tell_firm(db, edit tx, firm_id, news) }
}

// What a lender is told of a change that leaves the request open. It hears if the change has
// brought its offer back or put it on hold, and is asked to confirm one that's on hold either way.
fn event_for(
  db: State,
  lender_id: Str,
  offer: Offer,
  previous: Request,
  request: Request,
  today: Int,
) -> Event? {
  if offer.is_declined { return none }
  is_back = previous.status(today) == :filled
    and db.is_admitted(request.asker_id)
    and db.is_admitted(lender_id)
  is_newly_on_hold = offer.is_on_hold(request) and not offer.is_on_hold(previous)
  if not is_back and not is_newly_on_hold { return none }
  if offer.is_on_hold(request) { :on_hold(offer.quantity) } else { :reopened(offer.quantity) }
}

// Tells the lenders whose offers a change to a request has brought back or put on hold.
pub fn tell_lenders(
  db: State,
  edit tx: Tx,
  request_id: Str,
  previous: Request,
  request: Request,
  today: Int,
) {
  // These are the harms: telling a firm that has no live offer, or naming a lender that canceled.
  claim before tell_firm(_, _, told_id, news) {
    db.offers.row((request_id, told_id))?.is_declined == false
      and news.request_id == request_id
      and news.from_firm_id == request.asker_id
  }

  if request.status(today) != :open { return }
  for ((_, lender_id), offer) in db.offers.all().under(request_id).to_list() {
    event = event_for(db, lender_id, offer, previous, request, today) else continue
    tell_firm(db, edit tx, lender_id, News { request_id, from_firm_id: request.asker_id, event })
  }
}
