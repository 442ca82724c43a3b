// The coordinator's decisions on which firms take part.
import calls { Seen }
import fields
import extra/text_order
import server/backend { Staff, Tx }
import ./account
import ./firms
import ./rows { Firm, FirmDetails, Standing }
import ./state { State }

// What a decision is about. If any of it has changed, the coordinator is asked to look again.
pub data Applicant { id: Text, details: FirmDetails, standing: Standing }

pub data Contact { name: Text, email: Text }
pub data ListedFirm { firm: Applicant, people: List<Contact> }

pub ListedFirm is fields.Fields

fn Applicant.new(id: Str, firm: Firm) -> Applicant {
  Applicant { id, details: firm.details, standing: firm.standing }
}

fn people_at(db: State, firm_id: Str) -> List<Contact> {
  seats = db.seats.all_with_key(it => it.firm, firm_id).to_list()
  seats
    .filter(((_, seat)) => seat.is_confirmed)
    .map(((user_id, seat)) => Contact { name: account.name_of(db, user_id), email: seat.email })
}

// Those that are waiting come first.
export query list(_: Staff, db: State) -> List<ListedFirm> {
  var listed = db.firms.all().map(row => ListedFirm {
    firm: Applicant(row.key(), row.value()),
    people: people_at(db, row.key()),
  })

  listed.sort_by(it => (Int(it.firm.standing), text_order.sort_key(it.firm.details.name)))
  listed
}

fn unchanged_firm(db: State, seen: Seen<Applicant>) -> Firm {
  firm = firms.find(db, seen.value.id)
  seen.check_unchanged(Applicant(seen.value.id, firm))
  firm
}

// Admits a firm that's waiting, or one that was suspended.
export mutation admit(_: Staff, edit db: State, edit tx: Tx, seen: Seen<Applicant>) {
  firm = unchanged_firm(db, seen)
  if not db.has_active_person(tx.members, seen.value.id) {
    fail calls.invalid("Nobody at {firm.details.name} can sign in. Enable one of its people first.")
  }

  if firms.is_name_taken(db, seen.value.id, firm.details.name) {
    fail calls.invalid("Another firm has taken this one's name, so one of them has to change it.")
  }

  db.firms.put(seen.value.id, Firm { ..firm, standing: :admitted })
}

export mutation turn_down(_: Staff, edit db: State, seen: Seen<Applicant>) {
  _ = unchanged_firm(db, seen)
  firms.remove_waiting(edit db, seen.value.id)
}

export mutation suspend(_: Staff, edit db: State, seen: Seen<Applicant>) {
  firm = unchanged_firm(db, seen)
  if firm.standing == :waiting { fail calls.invalid("That firm hasn't been admitted.") }
  db.firms.put(seen.value.id, Firm { ..firm, standing: :suspended })
}
