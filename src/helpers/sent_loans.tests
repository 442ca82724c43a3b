// The calls for each step of a member's first current loan.
import calls { ExportCall, Seen }
import server/scenarios { TestClient }
import ../dispatch
import ../extensions
import ../rows { Ask, Quantity }
import ../tracking { Tracking }
import ./deals { first_loan }
import ./in_march { march }

// The member's first current loan, as they're shown it now.
pub fn shown(member: TestClient) -> Seen<Tracking> { Seen.of(first_loan(member).tracking) }

pub fn sending(member: TestClient) -> ExportCall<()> { Server.dispatch.mark_sent(shown(member)) }

pub fn checking_in(member: TestClient, quantity: Quantity) -> ExportCall<()> {
  Server.dispatch.check_in(shown(member), quantity)
}

pub fn writing_off(member: TestClient, quantity: Quantity) -> ExportCall<()> {
  owned = member.send(Server.dispatch.owned(first_loan(member).id))
  Server.dispatch.write_off(shown(member), Seen.of(owned), quantity)
}

// Asks to keep the member's first current loan until this day of March.
pub fn keeping(member: TestClient, day: Int) -> ExportCall<()> {
  Server.extensions.ask(first_loan(member).id, march(day))
}

// An ask for this day, with the number of the one that's waiting, if any.
fn seen_ask(member: TestClient, day: Int) -> Seen<Ask> {
  Seen.of(Ask { last: march(day), number: first_loan(member).tracking.ask?.number else 0 })
}

pub fn withdrawing(member: TestClient, day: Int) -> ExportCall<()> {
  Server.extensions.withdraw(first_loan(member).id, seen_ask(member, day))
}

pub fn declining(member: TestClient, day: Int) -> ExportCall<()> {
  Server.extensions.decline(first_loan(member).id, seen_ask(member, day))
}

pub fn agreeing(member: TestClient) -> ExportCall<()> { Server.extensions.agree(shown(member)) }
