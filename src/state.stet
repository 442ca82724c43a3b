// What the server saves, and the rules that it follows. Rows are held in memory, and each change is
// synced to a log on disk before the reply is sent.
import server/members { Members }
import server/private_rows { Private }
import server/saved_state
import server/store
import ./commitments
import ./roles { Role }
import ./rows {
  Booking, BookingIndexes, Equipment, EquipmentIndexes, Firm, FirmIndexes, Loan, LoanIndexes, Offer,
  Reminder, Request, RequestIndexes, Seat, SeatIndexes, Stamp, Stock, UserName,
}
import ./rules

pub type State {
  // By user id. Show these to others, and not email addresses.
  pub names: store.Table<Text, UserName> = store.Table(),
  pub equipment: store.Table<Text, Equipment, store.InMemory, EquipmentIndexes> = store.Table(),
  pub firms: store.Table<Text, Firm, store.InMemory, FirmIndexes> = store.Table(),
  pub seats: store.Table<Text, Seat, store.InMemory, SeatIndexes> = store.Table(),  // by user id

  // A private row's owner is its firm, whose id also begins its key.
  pub stock: store.Table<(Text, Text), Private<Stock>> = store.Table(),
  pub bookings: store.Table<(Text, Text), Private<Booking>, store.InMemory, BookingIndexes> =
    store.Table(),

  pub requests: store.Table<Text, Request, store.InMemory, RequestIndexes> = store.Table(),
  pub offers: store.Table<(Text, Text), Offer> = store.Table(),  // by request and lender
  pub loans: store.Table<Text, Loan, store.InMemory, LoanIndexes> = store.Table(),
  pub reminders: store.Table<Text, Reminder> = store.Table(),  // by request

  pub readonly stamp: Stamp = Stamp {},  // set by `record_day`
}

pub State is store.Tables

pub const database = saved_state.Database<State>.new()

// Users sign in with an email address that they've shown is theirs. Their session is in a cookie.
pub const store_options: saved_state.Options = saved_state.Options {
  members: members.Options {
    token_transport: :cookie,
    names: :confirmed_emails,
    // So that an admin who leaves can be removed by another.
    top_role: Role.admin.rank(),
  },
}

pub State is saved_state.Stored {
  keeps_members = true
  keeps_jobs = true
  staff_role = Role.coordinator.rank()  // The lowest rank for an export that takes `Staff`.

  // This runs after every change, whichever mutation, job or sign-up made it. If a rule is broken,
  // nothing is saved. `stet prove` shows that no mutation breaks one that has a `proved require`.
  fn rules(before: State, after: State, edit tx: saved_state.Tx) {
    // A new table won't compile until it's listed here, so that it isn't left without rules.
    State {
      names: _,
      equipment: _,
      firms: _,
      seats: _,
      stock: _,
      bookings: _,
      requests: _,
      offers: _,
      loans: _,
      reminders: _,
      stamp: _,
    } = after

    // The other rules take today's date from the stamp. This one also has to stay in this function,
    // which only passes its helpers' `proved require`s on to the mutations if it has one itself.
    kept_stamp = tx.keeps_rule(
      "a change that goes by the date records it",
      rules.records_its_date(before, after, tx.now),
    )
    proved require kept_stamp

    keep_names_and_equipment(before, after, edit tx)
    keep_firms(before, after, edit tx)
    keep_people(before, after, edit tx)
    keep_stock_and_bookings(before, after, edit tx)
    keep_requests_and_reminders(before, after, edit tx)
    keep_offers(before, after, edit tx)
    keep_loans(before, after, edit tx)
    keep_suspension(before, after, edit tx)
  }

  // A Request's type keeps `filled` within its quantity, so with this it's never overfilled.
  fn invariants(before: State, after: State, edit checks: saved_state.Checks) {
    loans_add_up = after.loans.totals_match(
      before.loans,
      key: loan => loan.request_id,
      amount: loan => if loan.canceled_by is none { loan.quantity } else { 0 },
      totals: after.requests,
      totals_before: before.requests,
      total: request => request.filled,
    )
    kept_totals =
      checks.keeps_rule("a request is filled by just the sum of its loans", loans_add_up)
    proved require kept_totals
  }
}

// The rules can't read the time zone, so a change that goes by the date has to tell them the day.
pub fn State.record_day(edit self, tx: saved_state.Tx, today: Int) {
  @stamp = Stamp { at: tx.now, day: today }
}

pub fn State.works_at(self, user_id: Str, firm_id: Str) -> Bool {
  // The rules and the code both rely on this, so only its own claim would notice a slip in it.
  claim result
    == (@seats.get(user_id)?.firm_id == firm_id and @seats.get(user_id)?.is_confirmed == true)

  @seats.get(user_id) is some(seat) and seat.is_confirmed and seat.firm_id == firm_id
}

pub fn State.is_admitted(self, firm_id: Str) -> Bool {
  // They both rely on this too.
  claim result == (@firms.row(firm_id) is some(firm) and firm.standing is :admitted)

  @firms.get(firm_id)?.standing == :admitted
}

// Someone whose account is disabled keeps their seat, but can't run the firm.
pub fn State.has_active_person(self, accounts: Members, firm_id: Str) -> Bool {
  // They both rely on this too.
  claim result == commitments.someone_can_sign_in(self, accounts, firm_id)

  seats = @seats.all_with_key(it => it.firm, firm_id).to_list()
  seats.any(it => it.1.is_confirmed and accounts.get(it.0)?.disabled != true)
}

// ## The rules
// Each has its name here, and its test in rules.stet.

fn is_coordinator(tx: saved_state.Tx) -> Bool { tx.role >= Role.coordinator.rank() }

fn keep_names_and_equipment(before: State, after: State, edit tx: saved_state.Tx) {
  // This one isn't proved, and is only checked on each save.
  tx.guard_rule(
    "only a coordinator can set someone else's name",
    rules.only_own_name(before, after, tx.user_id, is_coordinator(tx)),
  )

  kept_equipment = tx.keeps_rule(
    "only a coordinator changes the equipment list, and no type is removed",
    rules.only_coordinator_lists(before, after, is_coordinator(tx)),
  )
  proved require kept_equipment
}

fn keep_firms(before: State, after: State, edit tx: saved_state.Tx) {
  kept_admissions = tx.keeps_rule(
    "only a coordinator admits or suspends a firm",
    rules.only_coordinator_admits(before, after, is_coordinator(tx)),
  )
  proved require kept_admissions

  kept_staffed = tx.keeps_rule(
    "a firm is only admitted if someone there can sign in",
    rules.someone_is_there(before, after, tx.members),
  )
  proved require kept_staffed

  kept_details = tx.keeps_rule(
    "only a firm's people change its details, and an admitted firm isn't removed",
    rules.only_own_details(before, after, tx.user_id),
  )
  proved require kept_details

  kept_firms = tx.keeps_rule(
    "only its founder or a coordinator removes a waiting firm, and no firm goes back to waiting",
    rules.only_founder_withdraws(before, after, tx.user_id, is_coordinator(tx)),
  )
  proved require kept_firms
}

fn keep_people(before: State, after: State, edit tx: saved_state.Tx) {
  kept_seats = tx.keeps_rule(
    "only a firm's people let someone into it",
    rules.only_colleagues_let_in(before, after, tx.user_id),
  )
  proved require kept_seats

  kept_own_seats = tx.keeps_rule(
    "people take their own seats, and only a colleague takes one away",
    rules.only_colleagues_remove(before, after, tx.user_id),
  )
  proved require kept_own_seats

  kept_someone = tx.keeps_rule(
    "a firm's last person who can sign in can't leave",
    rules.someone_stays(before, after, tx.members),
  )
  proved require kept_someone
}

fn keep_stock_and_bookings(before: State, after: State, edit tx: saved_state.Tx) {
  kept_stock = tx.keeps_rule(
    "only a firm's people change its stock or its bookings",
    rules.only_own_stock(before, after, tx.user_id)
      and rules.only_own_bookings(before, after, tx.user_id),
  )
  proved require kept_stock
}

fn keep_requests_and_reminders(before: State, after: State, edit tx: saved_state.Tx) {
  kept_requests = tx.keeps_rule(
    "only the asker changes a request, and never its type or dates",
    rules.only_own_requests(before, after, tx.user_id),
  )
  proved require kept_requests

  kept_closed = tx.keeps_rule("closing a request is final", rules.closing_is_final(before, after))
  proved require kept_closed

  kept_types = tx.keeps_rule(
    "a new request is for a type that's on the list, and isn't retired",
    rules.only_current_types(before, after),
  )
  proved require kept_types

  kept_reminders = tx.keeps_rule(
    "only an admitted asker reminds partners, and only of an open request",
    rules.only_asker_reminds(before, after, tx.user_id, after.stamp.day),
  )
  proved require kept_reminders

  kept_one_a_day = tx.keeps_rule(
    "a request has one reminder a day",
    rules.one_reminder_a_day(before, after, after.stamp.day),
  )
  proved require kept_one_a_day
}

fn keep_offers(before: State, after: State, edit tx: saved_state.Tx) {
  kept_offers = tx.keeps_rule(
    "only the lender words an offer, and only the asker declines it",
    rules.only_own_offers(before, after, tx.user_id),
  )
  proved require kept_offers

  kept_within_spare = tx.keeps_rule(
    "nobody offers more than they can spare",
    rules.offers_are_spare(before, after, after.stamp.day),
  )
  proved require kept_within_spare

  kept_needed =
    tx.keeps_rule("nobody offers more than is still needed", rules.offers_are_needed(before, after))
  proved require kept_needed

  kept_notes = tx.keeps_rule(
    "an offer keeps the note that it was made on, until its lender offers again",
    rules.offers_keep_their_notes(before, after),
  )
  proved require kept_notes
}

fn keep_loans(before: State, after: State, edit tx: saved_state.Tx) {
  kept_agreement = tx.keeps_rule(
    "a loan comes from an offer that the asker accepts, and only changes by canceling or a step",
    rules.loans_are_agreed(before, after, tx.user_id, after.stamp.day),
  )
  proved require kept_agreement

  kept_notes = tx.keeps_rule(
    "a loan is only agreed on the note that its lender offered on",
    rules.loans_are_for_the_job_shown(before, after),
  )
  proved require kept_notes

  kept_lenders_whole = tx.keeps_rule(
    "a loan never overbooks its lender",
    rules.new_loans_are_spare(before, after, after.stamp.day),
  )
  proved require kept_lenders_whole

  kept_added_days = tx.keeps_rule(
    "extending a loan never overbooks its lender",
    rules.added_days_are_spare(before, after, after.stamp.day),
  )
  proved require kept_added_days
}

fn keep_suspension(before: State, after: State, edit tx: saved_state.Tx) {
  kept_suspension = tx.keeps_rule(
    "only admitted firms ask, offer and accept",
    rules.only_admitted_trade(before, after),
  )
  proved require kept_suspension
}
