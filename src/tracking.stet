// How far a loan has got, and what the steps that move it along share. Those are in dispatch.stet
// and extensions.stet.
import calls { Seen }
import server/backend { Tx }
import ./access { Viewer }
import ./notices { Event, News }
import ./rows { Ask, Loan, total }
import ./state { State }

// A step is refused if this isn't as the page showed it, and `revision`
// catches what has changed and changed back.
pub data Tracking {
  loan_id: Text,
  revision: Int,
  sent_on: Int?,
  out: Int,
  back: Int,
  lost: Int,
  ask: Ask?,
}

pub fn Tracking.new(id: Str, loan: Loan, today: Int) -> Tracking {
  // The steps and their claims both rely on this, so only its own would notice a slip in it.
  claim result.revision == loan.revision and result.ask == loan.ask(today)
  claim result.out == loan.out()
    and result.back == total(loan.back)
    and result.lost == total(loan.lost)

  Tracking {
    loan_id: id,
    revision: loan.revision,
    sent_on: loan.sent_on,
    out: loan.out(),
    back: total(loan.back),
    lost: total(loan.lost),
    ask: loan.ask(today),
  }
}

// Whether the user works for the loan's lender, and the loan is still as they were shown it.
pub spec fn is_lenders_to_move(db: State, user_id: Text, seen: Tracking, today: Int) -> Bool {
  db.loans.row(seen.loan_id) is some(saved)
    and access.firm_of(db, user_id) == saved.lender_id
    and seen == Tracking(seen.loan_id, saved, today)
}

// The loan that the viewer's firm lends, if it's still as the page showed it.
pub fn unchanged_loan(db: State, viewer: Viewer, seen: Seen<Tracking>, today: Int) -> Loan {
  loan = access.lent_loan(db, viewer, seen.value.loan_id)
  seen.check_unchanged(
    Tracking(seen.value.loan_id, loan, today),
    message: "That loan has changed since it was shown. Look at it again first.",
  )
  loan
}

pub fn check_some_are_out(loan: Loan) {
  if loan.sent_on is none { fail calls.invalid("That loan hasn't been marked as sent.") }
  if loan.out() == 0 { fail calls.invalid("None of that loan is still out.") }
}

// Saves a loan that has taken a step, and mails the other firm.
pub fn save_step(
  edit db: State,
  edit tx: Tx,
  viewer: Viewer,
  id: Str,
  loan: Loan,
  event: Event,
  today: Int,
) {
  db.loans.put(id, Loan { ..loan, revision: loan.revision + 1 })
  db.record_day(tx, today)
  news = News { request_id: loan.request_id, from_firm_id: viewer.firm_id, event, loan_id: id }
  notices.tell_firm(db, edit tx, loan.partner_of(viewer.firm_id), news)
}
