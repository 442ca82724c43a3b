// A firm's registration and details. The coordinator decides on it in admissions.stet.
import calls { Edit }
import unicode
import extra/text_order
import server/backend { Tx, User }
import ./access
import ./rows { Firm, FirmDetails, Seat }
import ./state { State }

pub fn find(db: State, id: Str) -> Firm {
  db.firms.get(id) else fail calls.not_found("That firm is no longer on the board.")
}

pub fn is_name_taken(db: State, id: Str, name: Str) -> Bool {
  db.firms.find(it => it.name, unicode.name_key(name)) is some((other_id, _)) and other_id != id
}

pub fn check_name_is_free(db: State, id: Str, name: Str) {
  if is_name_taken(db, id, name) {
    fail calls.invalid("Another firm already has that name.", field: "name")
  }
}

// Gives the user a seat, unless they have one, since a person works at one firm.
pub fn take_seat(edit db: State, tx: Tx, user: User, firm_id: Str, is_confirmed: Bool) {
  if db.seats.has(user.id) {
    fail calls.invalid("You already belong to a firm, or have asked to join one.")
  }

  email = tx.members.get(user.id)?.name else fail calls.refusal(:signed_out)
  db.seats.insert(user.id, Seat { firm_id, email, is_confirmed })
}

// Removes a firm that was never admitted. All that it can have is its founder's seat.
pub fn remove_waiting(edit db: State, id: Str) {
  if find(db, id).standing != :waiting { fail calls.invalid("That firm has been admitted.") }
  if db.seats.all_with_key(it => it.firm, id).keys().first() is some(founder_id) {
    db.seats.remove(founder_id)
  }

  db.firms.remove(id)
}

export mutation register(user: User, edit db: State, edit tx: Tx, details: FirmDetails) {
  id = tx.new_id()
  take_seat(edit db, tx, user, id, true)
  check_name_is_free(db, id, details.name)
  db.firms.insert(id, Firm { details, standing: :waiting })
}

// Takes back the user's registration, while it's waiting for the coordinator.
export mutation withdraw(user: User, edit db: State) {
  seat = db.seats.get(user.id) else return
  if not seat.is_confirmed { fail calls.forbidden("You've only asked to join that firm.") }
  remove_waiting(edit db, seat.firm_id)
}

export query mine(user: User, db: State) -> FirmDetails {
  find(db, access.viewer(db, user).firm_id).details
}

export mutation update(user: User, edit db: State, change: Edit<FirmDetails>) -> FirmDetails {
  id = access.viewer(db, user).firm_id
  firm = find(db, id)
  details = change.over(firm.details)
  if firm.standing != :suspended { check_name_is_free(db, id, details.name) }
  db.firms.put(id, Firm { ..firm, details })
  details
}

fn admitted(db: State) -> List<(Text, Firm)> {
  var found = db.firms.all().to_list().filter(((_, firm)) => firm.standing == :admitted)
  text_order.sort_by(edit found, ((_, firm)) => firm.details.name)
  found
}

export query partners(user: User, db: State) -> List<FirmDetails> {
  viewer = access.viewer(db, user)
  admitted(db).filter(((id, _)) => id != viewer.firm_id).map(((_, firm)) => firm.details)
}

pub data DirectoryEntry { key id: Text, name: Text, town: Text }

// This is all that a newcomer sees, so that they can find their own firm.
export query directory(_user: User, db: State) -> List<DirectoryEntry> {
  admitted(db)
    .map(((id, firm)) => DirectoryEntry { id, name: firm.details.name, town: firm.details.town })
}
