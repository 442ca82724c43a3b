// Registering a firm. The coordinator then decides on it, in admissions.stet.
import calls
import unicode
import server/backend { Tx, User }
import ./rows { Firm, FirmDetails, Seat }
import ./state { State }

pub fn find(db: State, id: Str) -> Firm {
  db.firms.get(id) else fail calls.not_found("That firm is no longer on the board.")
}

pub fn is_name_taken(db: State, id: Str, name: Str) -> Bool {
  db.firms.find(it => it.name, unicode.name_key(name)) is some((other_id, _)) and other_id != id
}

pub fn check_name_is_free(db: State, id: Str, name: Str) {
  if is_name_taken(db, id, name) {
    fail calls.invalid("Another firm already has that name.", field: "name")
  }
}

// Gives the user a seat, unless they have one, since a person works at one firm.
pub fn take_seat(edit db: State, tx: Tx, user: User, firm_id: Str, is_confirmed: Bool) {
  if db.seats.has(user.id) {
    fail calls.invalid("You already belong to a firm, or have asked to join one.")
  }

  email = tx.members.get(user.id)?.name else fail calls.refusal(:signed_out)
  db.seats.insert(user.id, Seat { firm_id, email, is_confirmed })
}

// Removes a firm that was never admitted. All that it can have is its founder's seat.
pub fn remove_waiting(edit db: State, id: Str) {
  if find(db, id).standing != :waiting { fail calls.invalid("That firm has been admitted.") }
  for user_id in db.seats.all_with_key(it => it.firm, id).keys() { db.seats.remove(user_id) }
  db.firms.remove(id)
}

export mutation register(user: User, edit db: State, edit tx: Tx, details: FirmDetails) {
  id = tx.new_id()
  take_seat(edit db, tx, user, id, true)
  check_name_is_free(db, id, details.name)
  db.firms.insert(id, Firm { details, standing: :waiting })
}

// Takes back the user's registration, while it's waiting for the coordinator.
export mutation withdraw(user: User, edit db: State) {
  seat = db.seats.get(user.id) else return
  remove_waiting(edit db, seat.firm_id)
}
