// The tests that `State.rules` makes of each change, in the same order. `user_id` is whoever is
// making it.
import server/members { Members }
import server/private_rows { read_as }
import ./inventory
import ./rows { Loan, Lot, Quantity, Request, total, with_lot }
import ./state { State }

// ## The date

// No rule goes by the date when an offer is removed or declined, or a loan is canceled.
pub fn records_its_date(before: State, after: State, now: Moment) -> Bool {
  if after.stamp.at == now { return true }
  after.offers.all_changes(before.offers, (_, _, offer) => offer?.is_declined != false)
    and after.loans.all_changes(before.loans, (_, _, loan) => loan?.canceled_by is not none)
    and after.reminders.all_changes(before.reminders, (_, _, _) => false)
}

// ## Names and equipment

pub fn only_own_name(before: State, after: State, user_id: Str, is_coordinator: Bool) -> Bool {
  is_coordinator or after.names.all_changes(before.names, (member_id, _, _) => member_id == user_id)
}

pub fn only_coordinator_lists(before: State, after: State, is_coordinator: Bool) -> Bool {
  after.equipment.all_changes(before.equipment, (_, _, row) => is_coordinator and row is not none)
}

// ## Firms

pub fn only_coordinator_admits(before: State, after: State, is_coordinator: Bool) -> Bool {
  after.firms.all_changes(before.firms, (_, old_firm, new_firm) => {
    is_coordinator or (old_firm?.standing else :waiting) == (new_firm?.standing else :waiting)
  })
}

// A rule can't tell which accounts a change has disabled, so `people.set_disabled` has a claim.
pub fn someone_is_there(before: State, after: State, accounts: Members) -> Bool {
  after.firms.all_changes(before.firms, (id, old_firm, new_firm) => {
    new_firm?.standing != :admitted
      or old_firm?.standing == :admitted
      or after.has_active_person(accounts, id)
  })
}

pub fn only_own_details(before: State, after: State, user_id: Str) -> Bool {
  after.firms.all_changes(before.firms, (id, old_firm, new_firm) => {
    previous = old_firm else return true
    firm = new_firm else return previous.standing == :waiting
    firm.details == previous.details or before.works_at(user_id, id)
  })
}

// Only a waiting firm can be removed, since it has no records. So no other may become one.
pub fn only_founder_withdraws(
  before: State,
  after: State,
  user_id: Str,
  is_coordinator: Bool,
) -> Bool {
  after.firms.all_changes(before.firms, (id, old_firm, new_firm) => {
    previous = old_firm else return true
    if new_firm is some(firm) {
      return firm.standing != :waiting or previous.standing == :waiting
    }

    is_coordinator or before.works_at(user_id, id)
  })
}

// ## A firm's people

// Someone is confirmed in a firm by founding it, or by one of its people.
pub fn only_colleagues_let_in(before: State, after: State, user_id: Str) -> Bool {
  after.seats.all_changes(before.seats, (person_id, _, new_seat) => {
    seat = new_seat else return true
    is_founder = person_id == user_id and not before.firms.has(seat.firm_id)
    not seat.is_confirmed or is_founder or before.works_at(user_id, seat.firm_id)
  })
}

// A seat is also lost when the coordinator turns down its firm, which removes that.
pub fn only_colleagues_remove(before: State, after: State, user_id: Str) -> Bool {
  after.seats.all_changes(before.seats, (person_id, old_seat, _) => {
    seat = old_seat else return person_id == user_id
    person_id == user_id
      or before.works_at(user_id, seat.firm_id)
      or not after.firms.has(seat.firm_id)
  })
}

pub fn someone_stays(before: State, after: State, accounts: Members) -> Bool {
  after.seats.all_changes(before.seats, (person_id, old_seat, _) => {
    seat = old_seat else return true
    not seat.is_confirmed
      or not after.firms.has(seat.firm_id)
      or after.works_at(person_id, seat.firm_id)
      or after.has_active_person(accounts, seat.firm_id)
  })
}

// ## Stock and bookings

pub fn only_own_stock(before: State, after: State, user_id: Str) -> Bool {
  after.stock.all_changes(before.stock, ((firm_id, _), _, row) => {
    before.works_at(user_id, firm_id) and (row is none or row?.owner == firm_id)
  })
}

pub fn only_own_bookings(before: State, after: State, user_id: Str) -> Bool {
  after.bookings.all_changes(before.bookings, ((firm_id, _), _, row) => {
    before.works_at(user_id, firm_id) and (row is none or row?.owner == firm_id)
  })
}

// ## Requests and their reminders

// `filled` is left to the invariant that ties it to the loans, since a lender may cancel one.
pub fn only_own_requests(before: State, after: State, user_id: Str) -> Bool {
  after.requests.all_changes(before.requests, (_, old_request, new_request) => {
    request = new_request else return false
    is_asker = before.works_at(user_id, request.asker_id)
    previous = old_request else return is_asker and before.is_admitted(request.asker_id)
    is_same_need(previous, request) and (is_asker or is_worded_alike(previous, request))
  })
}

fn is_same_need(a: Request, b: Request) -> Bool {
  a.asker_id == b.asker_id and a.equipment_id == b.equipment_id and a.dates == b.dates
}

fn is_worded_alike(a: Request, b: Request) -> Bool {
  a.quantity == b.quantity and a.note == b.note and a.is_closed == b.is_closed
}

pub fn closing_is_final(before: State, after: State) -> Bool {
  after.requests.all_changes(before.requests, (_, old_request, new_request) => {
    (some(previous), some(request)) = (old_request, new_request) else return true
    not previous.is_closed or is_worded_alike(previous, request)
  })
}

pub fn only_current_types(before: State, after: State) -> Bool {
  after.requests.all_new_values(
    before.requests,
    request => copy request.equipment_id,
    id => before.equipment.get(id)?.is_retired == false,
  )
}

pub fn only_asker_reminds(before: State, after: State, user_id: Str, today: Int) -> Bool {
  after.reminders.all_changes(before.reminders, (request_id, _, _) => {
    request = before.requests.get(request_id) else return false
    before.works_at(user_id, request.asker_id)
      and before.is_admitted(request.asker_id)
      and request.status(today) == :open
  })
}

// Removing a reminder or backdating it would free the day for another.
pub fn one_reminder_a_day(before: State, after: State, today: Int) -> Bool {
  after.reminders.all_changes(before.reminders, (_, old_reminder, new_reminder) => {
    if old_reminder is some(previous) and previous.day >= today { return false }
    new_reminder?.day == today
  })
}

// ## Offers

// The asker may also remove an offer, which is what accepting it does.
pub fn only_own_offers(before: State, after: State, user_id: Str) -> Bool {
  after.offers.all_changes(before.offers, ((request_id, lender_id), old_offer, new_offer) => {
    is_lender = before.works_at(user_id, lender_id)
    is_asker = before.requests.get(request_id) is some(request)
      and before.works_at(user_id, request.asker_id)
    offer = new_offer else return is_lender or is_asker
    if not offer.is_declined { return is_lender and not is_asker }
    is_asker and old_offer?.quantity == offer.quantity and old_offer?.note == offer.note
  })
}

pub fn offers_are_spare(before: State, after: State, today: Int) -> Bool {
  after.offers.all_changes(before.offers, ((request_id, lender_id), _, new_offer) => {
    offer = new_offer else return true
    request = before.requests.get(request_id) else return false
    lender = read_as(lender_id)
    offer.is_declined
      or offer.quantity
        <= inventory.spare(before, lender, request.equipment_id, request.dates, today)
  })
}

pub fn offers_are_needed(before: State, after: State) -> Bool {
  after.offers.all_changes(before.offers, ((request_id, _), _, new_offer) => {
    offer = new_offer else return true
    request = before.requests.get(request_id) else return false
    offer.is_declined
      or (not request.is_closed and request.filled + offer.quantity <= request.quantity)
  })
}

// `only_own_offers` sees to it that only the lender saves an offer that isn't declined.
pub fn offers_keep_their_notes(before: State, after: State) -> Bool {
  recorded = after.offers.all_changes(before.offers, ((request_id, _), old_offer, new_offer) => {
    offer = new_offer else return true
    if offer.is_declined { return offer.request_note == old_offer?.request_note }
    before.requests.get(request_id) is some(request) and offer.request_note == request.note
  })

  older = after.requests.all_changes(before.requests, (_, old_request, new_request) => {
    old_request?.note_at_upgrade == new_request?.note_at_upgrade
  })

  recorded and older
}

// ## Loans

pub fn loans_are_agreed(before: State, after: State, user_id: Str, today: Int) -> Bool {
  after.loans.all_changes(before.loans, (_, old_loan, new_loan) => {
    loan = new_loan else return false
    if old_loan is some(previous) {
      return is_cancellation(before, user_id, previous, loan)
        or is_step(before, user_id, previous, loan, today)
    }

    before.works_at(user_id, loan.borrower_id)
      and was_offered(before, loan)
      and loan.sent_on is none
      and not after.offers.has((loan.request_id, loan.lender_id))
  })
}

fn was_offered(before: State, loan: Loan) -> Bool {
  request = before.requests.get(loan.request_id) else return false
  offer = before.offers.get((loan.request_id, loan.lender_id)) else return false
  not request.is_closed
    and not offer.is_declined
    and loan.borrower_id == request.asker_id
    and loan.equipment_id == request.equipment_id
    and loan.dates == request.dates
    and loan.quantity <= offer.quantity
    and loan.note == offer.note
}

fn is_cancellation(before: State, user_id: Str, previous: Loan, loan: Loan) -> Bool {
  firm_id = loan.canceled_by else return false
  previous == Loan { ..loan, canceled_by: none }
    and before.works_at(user_id, firm_id)
    and (firm_id == loan.lender_id or firm_id == loan.borrower_id)
}

// `loans_are_agreed` sees to it that a loan's note never changes afterward.
pub fn loans_are_for_the_job_shown(before: State, after: State) -> Bool {
  after.loans.all_changes(before.loans, (_, old_loan, new_loan) => {
    (none, some(loan)) = (old_loan, new_loan) else return true
    request = after.requests.get(loan.request_id) else return false
    offer = before.offers.get((loan.request_id, loan.lender_id)) else return false
    offer.made_on(request) == request.note and loan.request_note == request.note
  })
}

// Two loans in one change could each fit by themselves, so it may only make one.
pub fn new_loans_are_spare(before: State, after: State, today: Int) -> Bool {
  after.loans.size() <= before.loans.size() + 1
    and after.loans.all_changes(before.loans, (_, old_loan, new_loan) => {
      (none, some(loan)) = (old_loan, new_loan) else return true
      lender = read_as(loan.lender_id)
      loan.quantity <= inventory.spare(before, lender, loan.equipment_id, loan.dates, today)
    })
}

// This goes by the rows as the change leaves them, so it holds however many loans that extends.
pub fn added_days_are_spare(before: State, after: State, today: Int) -> Bool {
  after.loans.all_changes(before.loans, (_, old_loan, new_loan) => {
    (some(previous), some(loan)) = (old_loan, new_loan) else return true
    lender = read_as(loan.lender_id)
    from_day = max(previous.first_added_day(today), loan.dates.out_day())
    loan.dates == previous.dates
      or inventory.has_free(after, lender, loan.equipment_id, loan.dates, from_day, 0, today)
  })
}

// ## The steps of a sent loan, which `loans_are_agreed` allows

fn is_step(before: State, user_id: Str, previous: Loan, saved: Loan, today: Int) -> Bool {
  if saved.revision - 1 != previous.revision { return false }
  loan = Loan { ..saved, revision: previous.revision }
  if before.works_at(user_id, loan.borrower_id) {
    return is_ask(before, previous, loan, today) or drops_ask(previous, loan, today)
  }

  before.works_at(user_id, loan.lender_id)
    and (is_sending(previous, loan, today)
      or is_check_in(previous, loan, today)
      or is_write_off(previous, loan, today)
      or drops_ask(previous, loan, today)
      or is_extension(before, previous, loan, today))
}

fn is_sending(previous: Loan, loan: Loan, today: Int) -> Bool {
  previous.sent_on is none
    and previous.canceled_by is none
    and previous.dates.out_day() <= today <= previous.dates.back_day()
    and loan == Loan { ..previous, sent_on: today }
}

fn is_check_in(previous: Loan, loan: Loan, today: Int) -> Bool {
  quantity = Quantity.of(total(loan.back) - total(previous.back)) else return false
  quantity <= previous.out()
    and loan == Loan { ..previous, back: with_lot(previous.back, Lot { day: today, quantity }) }
}

fn is_write_off(previous: Loan, loan: Loan, today: Int) -> Bool {
  quantity = Quantity.of(total(loan.lost) - total(previous.lost)) else return false
  quantity <= previous.out()
    and loan == Loan { ..previous, lost: with_lot(previous.lost, Lot { day: today, quantity }) }
}

fn is_ask(before: State, previous: Loan, loan: Loan, today: Int) -> Bool {
  loan.ask(today) is not none
    and loan.ask_number - 1 == previous.ask_number
    and previous
      == Loan { ..loan, asked_until: previous.asked_until, ask_number: previous.ask_number }
    and before.is_admitted(loan.lender_id)
    and before.is_admitted(loan.borrower_id)
}

// By withdrawing or declining it.
fn drops_ask(previous: Loan, loan: Loan, today: Int) -> Bool {
  previous.ask(today) is not none and loan == Loan { ..previous, asked_until: none }
}

fn is_extension(before: State, previous: Loan, loan: Loan, today: Int) -> Bool {
  previous.ask(today)?.last == loan.dates.last
    and loan.dates.first == previous.dates.first
    and loan == Loan { ..previous, dates: loan.dates, asked_until: none }
    and before.is_admitted(loan.lender_id)
    and before.is_admitted(loan.borrower_id)
}

// ## Suspension

// A suspended firm may still close a request, withdraw or decline an offer, and cancel a loan.
pub fn only_admitted_trade(before: State, after: State) -> Bool {
  asks = after.requests.all_changes(before.requests, (_, old_request, new_request) => {
    request = new_request else return true
    before.is_admitted(request.asker_id)
      or (old_request?.quantity == request.quantity and old_request?.note == request.note)
  })

  offers = after.offers.all_changes(before.offers, ((request_id, lender_id), _, new_offer) => {
    if new_offer?.is_declined != false { return true }
    before.is_admitted(lender_id)
      and before.requests.get(request_id) is some(request)
      and before.is_admitted(request.asker_id)
  })

  accepts = after.loans.all_changes(before.loans, (_, old_loan, new_loan) => {
    (none, some(loan)) = (old_loan, new_loan) else return true
    before.is_admitted(loan.lender_id) and before.is_admitted(loan.borrower_id)
  })

  asks and offers and accepts
}
