// The loans that a firm has agreed, as the lender or as the borrower.
import calls
import fields
import server/backend { Now, ServerZone, Tx, User }
import ../share/dates { Dates }
import ./access { Viewer }
import ./calendar
import ./equipment
import ./firms
import ./notices { News }
import ./rows { FirmDetails, Loan, Request }
import ./state { State }
import ./tracking { Tracking }

pub type Direction = borrowing | lending

pub type Stage =
  | agreed
  | going_out
  | on_loan
  | coming_back
  | late
  | finished
  | canceled_by_us
  | canceled_by_them

// `note` has the lender's terms, and `request_note` is the asker's note that it was agreed on.
pub data ListedLoan {
  key id: Text,
  direction: Direction,
  partner: FirmDetails,
  equipment: Text,
  quantity: Int,
  dates: Dates,
  note: Text,
  request_note: Text?,
  stage: Stage,
  tracking: Tracking,
}

pub ListedLoan is fields.Fields

// A sent loan is over once none is out. Any other goes by its dates.
fn is_over(loan: Loan, today: Int) -> Bool {
  if loan.sent_on is none { loan.dates.back_day() < today } else { loan.out() == 0 }
}

fn stage_of(loan: Loan, viewer: Viewer, today: Int) -> Stage {
  if loan.canceled_by is some(firm_id) {
    return if firm_id == viewer.firm_id { :canceled_by_us } else { :canceled_by_them }
  }

  if is_over(loan, today) { return :finished }
  if loan.is_late(today) { return :late }
  if today < loan.dates.out_day() { return :agreed }
  if today == loan.dates.out_day() { return :going_out }
  if today < loan.dates.back_day() { :on_loan } else { :coming_back }
}

fn ListedLoan.new(db: State, viewer: Viewer, id: Str, loan: Loan, today: Int) -> ListedLoan {
  ListedLoan {
    id,
    direction: if loan.lender_id == viewer.firm_id { :lending } else { :borrowing },
    partner: firms.find(db, loan.partner_of(viewer.firm_id)).details,
    equipment: equipment.name_of(db, loan.equipment_id),
    quantity: loan.quantity,
    dates: loan.dates,
    note: loan.note,
    request_note: loan.request_note,
    stage: stage_of(loan, viewer, today),
    tracking: Tracking(id, loan, today),
  }
}

// Gives either the loans that are over, latest first, or the rest, soonest first. A canceled
// one stays with its dates, so that the other firm sees it.
pub fn listed(db: State, viewer: Viewer, today: Int, is_past: Bool) -> List<ListedLoan> {
  var found = access.own_loans(db, viewer)
  found.retain(((_, loan)) => is_over(loan, today) == is_past)
  found.sort_by(((_, loan)) => loan.dates.first_day())
  if is_past { found.reverse() }
  found.map(((id, loan)) => ListedLoan(db, viewer, id, loan, today))
}

export query list(
  user: User,
  db: State,
  now: Now,
  zone: ServerZone,
  is_past: Bool,
) -> List<ListedLoan> {
  listed(db, access.viewer(db, user), calendar.today(now, zone), is_past)
}

export query for_request(
  user: User,
  db: State,
  now: Now,
  zone: ServerZone,
  request_id: Text,
) -> List<ListedLoan> {
  (viewer, today) = (access.viewer(db, user), calendar.today(now, zone))
  found = access.loans_for_request(db, viewer, request_id)
  found.map(((id, loan)) => ListedLoan(db, viewer, id, loan, today))
}

// This takes an id and not a Seen, since nothing else about a loan changes until it's sent.
export mutation cancel(user: User, edit db: State, edit tx: Tx, zone: ServerZone, id: Text) {
  claim succeeds
    == (access.firm_of(old db, user.id) is some(firm_id)
      and (old db).loans.row(id) is some(saved)
      and (firm_id == saved.lender_id or firm_id == saved.borrower_id)
      and saved.canceled_by is none
      and saved.sent_on is none
      and calendar.today(old tx.now, zone) < saved.dates.first.day_number())
  claim if succeeds {
    db.loans.row(id)?.canceled_by == access.firm_of(old db, user.id)
  }

  (viewer, today) = (access.viewer(db, user), calendar.today(tx.now, zone))
  loan = access.own_loan(db, viewer, id)
  if loan.canceled_by is not none { fail calls.invalid("That loan has already been canceled.") }
  if loan.sent_on is not none {
    fail calls.invalid("That loan has been sent, so it can't be canceled.")
  }

  if today > loan.dates.out_day() {
    fail calls.invalid("That loan has begun, so it can't be canceled.")
  }

  previous = db.requests.get(loan.request_id) else panic("a rule keeps every request")
  request = Request { ..previous, filled: previous.filled - loan.quantity }
  db.requests.put(loan.request_id, request)
  db.loans.put(id, Loan { ..loan, canceled_by: viewer.firm_id })
  news = News {
    request_id: loan.request_id,
    from_firm_id: viewer.firm_id,
    event: :canceled(loan.quantity),
  }

  notices.tell_firm(db, edit tx, loan.partner_of(viewer.firm_id), news)
  notices.tell_lenders(db, edit tx, loan.request_id, previous, request, today)
}
