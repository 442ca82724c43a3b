// An asker's reminders to the partners that haven't answered its request.
import calls
import server/backend { ServerZone, Tx, User }
import ./access
import ./calendar
import ./commitments { has_yet_to_answer }
import ./notices { News }
import ./requests
import ./rows { Reminder }
import ./state { State }

export query last(user: User, db: State, request_id: Text) -> Reminder? {
  access.last_reminder(db, access.viewer(db, user), request_id)
}

spec fn may_remind(db: State, firm_id: Text, request_id: Text, today: Int) -> Bool {
  request = db.requests.row(request_id) else return false
  request.asker_id == firm_id
    and db.firms.row(firm_id)?.standing == :admitted
    and not request.is_closed
    and request.filled < request.quantity
    and today < request.dates.first.day_number()
    and (if db.reminders.row(request_id) is some(earlier) { earlier.day < today })
    and any partner_id: Text { has_yet_to_answer(db, partner_id, request_id) }
}

// Changes are made one at a time, so of two people who press at once, the second is refused.
export mutation remind(
  user: User,
  edit db: State,
  edit tx: Tx,
  zone: ServerZone,
  request_id: Text,
) {
  spec day = calendar.today((old tx).now, zone)
  claim succeeds
    == (access.firm_of(old db, user.id) is some(firm_id)
      and may_remind(old db, firm_id, request_id, day))
  claim if succeeds {
    db.reminders.row(request_id) is some(saved)
      and saved.day == day
      and saved.partner_count
        == (old db).firms.entries().count(it => has_yet_to_answer(old db, it.0, request_id))
  }

  // These are the harms that mustn't happen: changing a deal, and chasing a firm that has answered.
  claim identical(db.requests, (old db).requests)
    and identical(db.offers, (old db).offers)
    and identical(db.loans, (old db).loans)
  claim before notices.tell_firm(_, _, told_id, _) {
    has_yet_to_answer(old db, told_id, request_id)
  }

  (viewer, today) = (access.trader(db, user), calendar.today(tx.now, zone))
  request = access.own_request(db, viewer, request_id)
  requests.check_is_open(request, today, if_filled: "This request has been filled.")
  if access.last_reminder(db, viewer, request_id) is some(earlier) and earlier.day >= today {
    fail calls.invalid("This request has already had its reminder for today.")
  }

  partner_ids = access.unanswered_partners(db, viewer, request_id)
  if partner_ids.is_empty() {
    fail calls.invalid("Every partner has answered, so there's nobody to remind.")
  }

  db.record_day(tx, today)
  db.reminders.put(request_id, Reminder { day: today, partner_count: partner_ids.size })

  // As when the need was posted, the notices for those that can't help are dropped later.
  news = News { request_id, from_firm_id: viewer.firm_id, event: :reminder(today) }
  for firm_id in partner_ids { notices.tell_firm(db, edit tx, firm_id, news) }
}
