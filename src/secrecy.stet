// Proves that these calls say nothing of any firm's stock or bookings. Nothing runs this code.
// privacy.tests covers every call, including those that aren't listed here.
import calls { Edit, Seen }
import server/backend { Now, ServerZone, Tx, User }
import ../share/dates { Day }
import ./access
import ./bookings { BookingDetails }
import ./borrowing { Proposal }
import ./calendar
import ./dispatch
import ./extensions
import ./loans
import ./reminders
import ./requests { Amendment, NewRequest, OwnRequest }
import ./rows { Ask, Quantity }
import ./state { State }
import ./tracking { Tracking }

pub type Probe =
  | add_booking(BookingDetails)
  | read_request(id: Text)
  | amend_request(id: Text, change: Edit<Amendment>)
  | close_request(Seen<OwnRequest>)
  | remind(id: Text)
  | read_reminder(id: Text)
  | decline_offer(Seen<Proposal>)
  | list_loans(is_past: Bool)
  | list_request_loans(id: Text)
  | cancel_loan(id: Text)
  | mark_sent(Seen<Tracking>)
  | check_in(seen: Seen<Tracking>, quantity: Quantity)
  | ask_to_extend(id: Text, last: Day)
  | withdraw_ask(id: Text, seen: Seen<Ask>)
  | decline_ask(id: Text, seen: Seen<Ask>)

// Two servers that have the same rows, apart from their stock and bookings.
pub type Worlds { db: State, tx: Tx, other_db: State, other_tx: Tx }

fn Worlds.match_all_but_secrets(edit self) {
  var other = copy @db
  other.stock = copy @other_db.stock
  other.bookings = copy @other_db.bookings
  @other_db = other
  @other_tx = copy @tx
}

type Outcome<T, E> = replied(T) | refused(E)

fn outcome<T, E>(call: fn() -> T fails E) -> Outcome<T, E> {
  :replied(call() catch refusal { return :refused(refusal) })
}

// A refusal could give a secret away too, so its words are compared.
fn Worlds.agree<T, E>(edit self, call: fn(edit State, edit Tx) -> T fails E) -> ProofOnly<Bool> {
  first = outcome(() => call(edit @db, edit @tx))
  second = outcome(() => call(edit @other_db, edit @other_tx))
  proof_only(identical(first, second))
}

pub fn reply_ignores_stock_and_bookings(
  edit worlds: Worlds,
  user: User,
  now: Now,
  zone: ServerZone,
  probe: Probe,
) -> ProofOnly<Bool> fails nothing {
  claim result

  worlds.match_all_but_secrets()
  match probe {
    :add_booking(details) =>
      worlds.agree((db, tx) => bookings.add(user, edit db, edit tx, zone, details))
    :read_request(id) => worlds.agree((db, _) => requests.one(user, db, now, zone, id))
    :amend_request(id, change) =>
      worlds.agree((db, tx) => requests.amend(user, edit db, edit tx, zone, id, change))
    :close_request(seen) => worlds.agree((db, _) => requests.close(user, edit db, now, zone, seen))
    :remind(id) => worlds.agree((db, tx) => reminders.remind(user, edit db, edit tx, zone, id))
    :read_reminder(id) => worlds.agree((db, _) => reminders.last(user, db, id))
    :decline_offer(seen) => worlds.agree((db, _) => borrowing.decline(user, edit db, seen))
    :list_loans(is_past) => worlds.agree((db, _) => loans.list(user, db, now, zone, is_past))
    :list_request_loans(id) => worlds.agree((db, _) => loans.for_request(user, db, now, zone, id))
    :cancel_loan(id) => worlds.agree((db, tx) => loans.cancel(user, edit db, edit tx, zone, id))
    :mark_sent(seen) =>
      worlds.agree((db, tx) => dispatch.mark_sent(user, edit db, edit tx, zone, seen))
    :check_in(seen, quantity) =>
      worlds.agree((db, tx) => dispatch.check_in(user, edit db, edit tx, zone, seen, quantity))
    :ask_to_extend(id, last) =>
      worlds.agree((db, tx) => extensions.ask(user, edit db, edit tx, zone, id, last))
    :withdraw_ask(id, seen) =>
      worlds.agree((db, tx) => extensions.withdraw(user, edit db, edit tx, zone, id, seen))
    :decline_ask(id, seen) =>
      worlds.agree((db, tx) => extensions.decline(user, edit db, edit tx, zone, id, seen))
  }
}

// So an asker isn't told whether anyone can see its request.
pub fn posting_ignores_stock_and_bookings(
  edit worlds: Worlds,
  user: User,
  zone: ServerZone,
  need: NewRequest,
) -> ProofOnly<Bool> fails nothing {
  claim result

  worlds.match_all_but_secrets()
  first = outcome(() => requests.post(user, edit worlds.db, edit worlds.tx, zone, need))
  second =
    outcome(() => requests.post(user, edit worlds.other_db, edit worlds.other_tx, zone, need))
  prove (first is :replied(_)) == (second is :replied(_))
  prove if first is :replied(id) and second is :replied(other_id) { id == other_id }
  prove if first is :refused(why) and second is :refused(other_why) { identical(why, other_why) }
  proof_only(identical(first, second))
}

// Whatever quantity an asker tries, all it learns is whether the whole offer still stands.
pub fn accepting_only_tells_if_the_offer_stands(
  edit worlds: Worlds,
  user: User,
  zone: ServerZone,
  seen: Seen<Proposal>,
  quantity: Quantity,
) -> ProofOnly<Bool> fails nothing {
  claim result

  worlds.match_all_but_secrets()
  (request_id, lender_id) = (seen.value.request_id, seen.value.lender_id)
  today = calendar.today(worlds.tx.now, zone)
  if access.find_viewer(worlds.db, user) is some(viewer)
      and access.offer_stands(worlds.db, viewer, request_id, lender_id, today)
        != access.offer_stands(worlds.other_db, viewer, request_id, lender_id, today) {
    return proof_only(true)
  }

  worlds.agree((db, tx) => borrowing.accept(user, edit db, edit tx, zone, seen, quantity))
}
