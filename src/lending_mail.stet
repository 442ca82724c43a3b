// Sends the notices that are queued, to those who may still be mailed. letters.stet words them.
import error
import smtp
import server/jobs { Queue }
import server/mail
import server/private_rows { read_as }
import ./access
import ./account_mail
import ./commitments { could_help }
import ./equipment
import ./letters { Facts, Letter }
import ./mail_settings { Mailer }
import ./notices { News, Notice, Notices }
import ./rows { Seat }
import ./state { State, database }

// This is none if the person has left the firm or turned mail off, or if it can't help with a need.
fn address_for(db: State, notice: Notice) -> Text? {
  claim if result is some(email) {
    db.seats.row(notice.user_id)
      == Seat { firm_id: notice.firm_id, email, is_confirmed: true, wants_mail: true }
  }

  claim if result is not none and notice.news.event is :need(today) | :reminder(today) {
    db.requests.row(notice.news.request_id) is some(asked)
      and could_help(db, read_as(notice.firm_id), asked, today)
  }

  seat = try db.seats.get(notice.user_id)
  if not db.works_at(notice.user_id, notice.firm_id) or not seat.wants_mail { return none }
  if notice.news.event is :need(today) | :reminder(today) {
    request = try db.requests.get(notice.news.request_id)
    if not access.should_hear_of(db, notice.firm_id, request, today) { return none }
  }

  seat.email
}

// A loan that has been extended has other dates than its request.
fn facts_of(db: State, news: News) -> Facts? {
  request = try db.requests.get(news.request_id)
  Facts {
    request_id: news.request_id,
    from: (try db.firms.get(news.from_firm_id)).details.name,
    equipment: equipment.name_of(db, request.equipment_id),
    dates: if news.loan_id is some(id) { (try db.loans.get(id)).dates } else { request.dates },
    still_needed: request.still_needed(),
  }
}

fn mail_for(db: State, notice: Notice, site_url: Href) -> (Text, Letter)? {
  email = try address_for(db, notice)
  (email, Letter(notice.news.event, try facts_of(db, notice.news), site_url))
}

// If this fails, it's called again later.
fn send(mailer: Mailer, site_url: Href, job: jobs.Job<Notice>) {
  if database.members().get(job.value.user_id)?.disabled != false { return }
  (email, letter) = mail_for(database.state(), job.value, site_url) else return
  address =
    smtp.Address.parse_international(email) else fail jobs.give_up(error.other("bad address"))
  message = smtp.Mail {
    sender: smtp.Mailbox { name: "Who Has Spare Lights", address: mailer.sender },
    to: [smtp.Mailbox { name: "", address }],
    subject: letter.subject,
    text: letter.text,
  }

  with mail.Transport = mailer.relay {
    jobs.require_sent(mail.try_send(job.idempotency_key, message))
  }
}

// Runs until the server stops. If mail isn't set up, the notices are dropped so as not to pile up.
pub fn send_queued() {
  (mailer, site_url) = account_mail.read_settings() catch _ {
    return Notices {}.run_calls(database, :one_peer, _ => {})
  }

  Notices {}.run_calls(database, :one_peer, job => send(mailer, site_url, job))
}
