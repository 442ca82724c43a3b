// Requests, offers and the loans that come of them. Here and in sent_loans.tests, a name that ends
// in "ing" only builds a call, which a scene can send later, twice or as someone else.
import calls { Edit, ExportCall, Seen }
import server/scenarios { TestClient }
import ../../share/dates { Dates }
import ../board
import ../borrowing { Proposal }
import ../firms
import ../lending { OfferState, OwnOffer, PartnerRequest, Terms }
import ../loans { ListedLoan }
import ../requests { Amendment, NewRequest }
import ../rows { Note, Quantity }

// ## Requests

pub fn posting(
  equipment_id: Str,
  quantity: Quantity,
  dates: Dates,
  note: Note = "",
) -> ExportCall<Text> {
  Server.requests.post(NewRequest { equipment_id, quantity, dates, note })
}

// Posts a request, and returns its id.
pub fn ask(member: TestClient, equipment_id: Str, quantity: Quantity, dates: Dates) -> Text {
  member.send(posting(equipment_id, quantity, dates))
}

// The id of the member's soonest current request.
pub fn first_request(member: TestClient) -> Text {
  copy member.send(Server.requests.list(false))[0].request.id
}

pub fn close_request(member: TestClient, id: Str) {
  member.send(Server.requests.close(Seen.of(member.send(Server.requests.one(id)))))
}

// Changes the quantity, the note or both, from the request as the asker is shown it now.
pub fn amending(
  asker: TestClient,
  id: Str,
  quantity: Quantity? = none,
  note: Note? = none,
) -> ExportCall<Amendment> {
  shown = asker.send(Server.requests.one(id))
  was = Amendment { quantity: shown.quantity, note: shown.note }
  amended = Amendment { quantity: quantity else was.quantity, note: note else was.note }
  Server.requests.amend(id, Edit.of(was, amended))
}

pub fn filled(asker: TestClient, request_id: Str) -> Int {
  asker.send(Server.requests.one(request_id)).filled
}

// ## Offers

fn shown_to(member: TestClient) -> List<PartnerRequest> {
  (member.send(Server.board.overview()) else panic("they have no firm")).partner_requests
}

// What the member's firm could spare for each request that it's shown.
pub fn spares(member: TestClient) -> List<Int> { shown_to(member).map(it => it.spare) }

pub fn offering(request_id: Str, quantity: Quantity, seen: Note = "") -> ExportCall<()> {
  Server.lending.offer(request_id, Seen.of(seen), Terms { quantity, note: "" })
}

pub fn revising(
  request_id: Str,
  was: Quantity,
  now: Quantity,
  seen: Note = "",
) -> ExportCall<Terms> {
  change = Edit.of(Terms { quantity: was, note: "" }, Terms { quantity: now, note: "" })
  Server.lending.revise(request_id, Seen.of(seen), change)
}

// The member's firm's offer, as its board shows it now.
pub fn own_offer(member: TestClient, request_id: Str) -> OwnOffer {
  shown_to(member).first_where(it => it.id == request_id)?.offer else panic("there's no such offer")
}

pub fn taking_back(request_id: Str, shown: OwnOffer) -> ExportCall<()> {
  Server.lending.withdraw(request_id, Seen.of(shown.revision))
}

pub fn withdraw_offer(member: TestClient, request_id: Str) {
  member.send(taking_back(request_id, own_offer(member, request_id)))
}

pub fn offer_states(member: TestClient) -> List<OfferState> {
  shown_to(member).filter_map(it => it.offer?.state)
}

// The offer from this firm, as the asker is shown it now.
pub fn offer_from(asker: TestClient, request_id: Str, firm: Str) -> Seen<Proposal> {
  found = asker.send(Server.borrowing.offers(request_id)).first_where(it => it.lender.name == firm)
  Seen.of((found else panic("there's no such offer")).proposal)
}

pub fn accepting(
  asker: TestClient,
  request_id: Str,
  firm: Str,
  quantity: Quantity,
) -> ExportCall<()> {
  Server.borrowing.accept(offer_from(asker, request_id, firm), quantity)
}

pub fn decline_offer(asker: TestClient, request_id: Str, firm: Str) {
  asker.send(Server.borrowing.decline(offer_from(asker, request_id, firm)))
}

// ## Loans

// Has the lender offer this many, and the asker accept them all.
pub fn lend(lender: TestClient, asker: TestClient, request_id: Str, quantity: Quantity) {
  note = asker.send(Server.requests.one(request_id)).note
  lender.send(offering(request_id, quantity, seen: note))
  asker.send(accepting(asker, request_id, lender.send(Server.firms.mine()).name, quantity))
}

pub fn first_loan(member: TestClient) -> ListedLoan {
  copy member.send(Server.loans.list(false))[0]
}

pub fn past_loan(member: TestClient) -> ListedLoan { copy member.send(Server.loans.list(true))[0] }
