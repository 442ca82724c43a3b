// Mail that tells a firm's people when there's something for them on the board. Each is queued in
// the change that causes it, and written when it's sent.
import error
import json { Json }
import smtp
import zone
import server/backend { Tx }
import server/jobs
import server/mail
import server/private_rows { read_as }
import ../share/dates { Dates, date_of }
import ./access
import ./account_mail
import ./commitments { could_help }
import ./equipment
import ./mail_settings { Mailer }
import ./rows { Offer, Request, Seat }
import ./state { State, database }

// A need and a reminder have the day on which they were made, and the rest have a quantity.
pub type Event =
  | need(today: Int)
  | offer(quantity: Int)
  | accepted(quantity: Int)
  | canceled(quantity: Int)
  | note_changed(quantity: Int)
  | sent(quantity: Int)
  | checked_in(quantity: Int)
  | written_off(quantity: Int)
  | asked(Extension)
  | withdrew(Extension)
  | declined(Extension)
  | agreed(Extension)
  | reminder(today: Int)
  | reopened(quantity: Int)

// What a mail says of an ask: how many lights were out then, and the number of the last day. It
// isn't an `Ask`, since that has no quantity, and mail that's queued has this layout.
pub data Extension { quantity: Int, last_day: Int }

// What one firm has done about a request. A step of a sent loan names that loan.
pub data News { request_id: Text, from_firm_id: Text, event: Event, loan_id: Text? = none }

data Notice { news: News, firm_id: Text, user_id: Text }

Extension is Json { is_saved = true }
Event is Json { is_saved = true }
News is Json { is_saved = true }
Notice is Json { is_saved = true }

data Notices {}

Notices is jobs.Queue {
  name = "notices"
  Value = Notice
}

pub fn tell_firm(db: State, edit tx: Tx, firm_id: Str, news: News) {
  for user_id in db.seats.all_with_key(it => it.firm, firm_id).keys() {
    Notices {}.add(edit tx, news.from_firm_id, Notice { news, firm_id, user_id })
  }
}

// Every firm gets a notice, and those that can't help are dropped later. So the time that posting
// takes says nothing about who has stock.
pub fn tell_partners(db: State, edit tx: Tx, news: News) {
  for firm_id in db.firms.all().keys() { tell_firm(db, edit tx, firm_id, news) }
}

// What an offer's lender is told of a change that leaves the request open.
fn event_for(offer: Offer, previous: Request, request: Request, is_back: Bool) -> Event? {
  if offer.is_declined { return none }
  is_held = offer.is_on_other_note(request)
  if is_held and (is_back or not offer.is_on_other_note(previous)) {
    return :note_changed(offer.quantity)
  }

  if is_back { :reopened(offer.quantity) } else { none }
}

// Tells the lenders whose offers a change to a request has brought back or put on hold.
pub fn tell_lenders(
  db: State,
  edit tx: Tx,
  request_id: Str,
  previous: Request,
  request: Request,
  today: Int,
) {
  // These are the harms: telling a firm that has no live offer, or naming a lender that canceled.
  claim before tell_firm(_, _, told_id, news) {
    db.offers.row((request_id, told_id))?.is_declined == false
      and news.request_id == request_id
      and news.from_firm_id == request.asker_id
  }

  if request.status(today) != :open { return }
  is_reopened = previous.status(today) == :filled and db.is_admitted(request.asker_id)
  for ((_, lender_id), offer) in db.offers.all().under(request_id).to_list() {
    is_back = is_reopened and db.is_admitted(lender_id)
    event = event_for(offer, previous, request, is_back) else continue
    tell_firm(db, edit tx, lender_id, News { request_id, from_firm_id: request.asker_id, event })
  }
}

data Letter { to: Text, subject: Text, advice: Text }

fn dates_text(dates: Dates) -> Text {
  first_format = if dates.first.year == dates.last.year { "%b %-d" } else { "%b %-d, %Y" }
  first = zone.format(first_format, dates.first.start_of_day())
  last = zone.format("%b %-d, %Y", dates.last.start_of_day())
  if dates.first == dates.last { last } else { "{first} to {last}" }
}

fn Extension.text(self, equipment: Str) -> Text {
  "{@quantity} × {equipment} until {zone.format("%b %-d, %Y", date_of(@last_day).start_of_day())}"
}

// This is none if the person has left the firm or turned mail off, or if it can't help with a need.
fn letter_for(db: State, notice: Notice) -> Letter? {
  claim if result is some(letter) {
    db.seats.row(notice.user_id)
      == Seat { firm_id: notice.firm_id, email: letter.to, is_confirmed: true, wants_mail: true }
  }

  claim if result is not none and notice.news.event is :need(today) | :reminder(today) {
    db.requests.row(notice.news.request_id) is some(asked)
      and could_help(db, read_as(notice.firm_id), asked, today)
  }

  news = notice.news
  seat = try db.seats.get(notice.user_id)
  if not db.works_at(notice.user_id, notice.firm_id) or not seat.wants_mail { return none }
  request = try db.requests.get(news.request_id)
  from = (try db.firms.get(news.from_firm_id)).details.name
  dates = if news.loan_id is some(id) { (try db.loans.get(id)).dates } else { request.dates }
  kind = equipment.name_of(db, request.equipment_id)
  what = "{kind}, {dates_text(dates)}"
  (subject, advice) = match news.event {
    :need(today) | :reminder(today) => {
      if not access.should_hear_of(db, notice.firm_id, request, today) { return none }
      prefix = if news.event is :reminder(_) { "Reminder: " } else { "" }
      (
        "{prefix}{from} needs {request.still_needed()} × {what}",
        "You have some free. To make an offer, go to",
      )
    }
    :offer(quantity) => ("{from} offers {quantity} × {what}", "To accept or decline, go to")
    :accepted(quantity) => ("{from} has accepted {quantity} × {what}", "The loan is agreed. See")
    :canceled(quantity) => ("{from} has canceled the loan of {quantity} × {what}", "See")
    :note_changed(quantity) => (
      "{from} has changed its note since you offered {quantity} × {what}",
      "That has put your offer on hold. To read both notes, and confirm or withdraw it, go to",
    )
    :reopened(quantity) => (
      "{from}'s request for {what} is open again, and your offer of {quantity} is still on it",
      "They can accept it unless you withdraw it. To see it, go to",
    )
    :sent(quantity) => ("{from} has sent {quantity} × {what}", "See")
    :checked_in(quantity) => ("{from} has checked in {quantity} × {what}", "See")
    :written_off(quantity) => ("{from} has written off {quantity} × {what}", "See")
    :asked(ask) => ("{from} asks to keep {ask.text(kind)}", "To agree or decline, go to")
    :withdrew(ask) => ("{from} no longer asks to keep {ask.text(kind)}", "See")
    :declined(ask) =>
      ("{from} has declined to lend {ask.text(kind)}", "The loan's dates stand. See")
    :agreed(ask) => ("{from} has agreed to lend {ask.text(kind)}", "The loan is extended. See")
  }

  Letter { to: seat.email, subject, advice }
}

fn link_for(site_url: Href, news: News) -> Href {
  match news.event {
    :need(_) | :reminder(_) | :note_changed(_) | :reopened(_) => site_url
    :offer(_) => "{site_url}/requests/{news.request_id}"
    else => "{site_url}/loans"
  }
}

// If this fails, it's called again later.
fn send(mailer: Mailer, site_url: Href, job: jobs.Job<Notice>) {
  if database.members().get(job.value.user_id)?.disabled != false { return }
  letter = letter_for(database.state(), job.value) else return
  address =
    smtp.Address.parse_international(letter.to) else fail jobs.give_up(error.other("bad address"))
  message = smtp.Mail {
    sender: smtp.Mailbox { name: "Who Has Spare Lights", address: mailer.sender },
    to: [smtp.Mailbox { name: "", address }],
    subject: letter.subject,
    text: "{letter.subject}.\n\n{letter.advice} {link_for(site_url, job.value.news)}\n\nYou can turn these emails off at {site_url}/account\n",
  }

  with mail.Transport = mailer.relay {
    jobs.require_sent(mail.try_send(job.idempotency_key, message))
  }
}

// Runs until the server stops. If mail isn't set up, the notices are dropped so as not to pile up.
pub fn send_queued() {
  (mailer, site_url) = account_mail.read_settings() catch _ {
    return Notices {}.run_calls(database, :one_peer, _ => {})
  }

  Notices {}.run_calls(database, :one_peer, job => send(mailer, site_url, job))
}
