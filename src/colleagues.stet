// Who works at a firm. A newcomer asks to join, and one of its people lets them in.
import calls
import server/backend { Tx, User }
import ./access
import ./account
import ./firms
import ./rows { Seat }
import ./state { State }

pub data Colleague { key id: Text, name: Text, email: Text, is_confirmed: Bool, is_me: Bool }

// This includes those who have asked to join.
export query list(user: User, db: State) -> List<Colleague> {
  viewer = access.viewer(db, user)
  access.seats(db, viewer).map(((id, seat)) => Colleague {
    id,
    name: account.name_of(db, id),
    email: seat.email,
    is_confirmed: seat.is_confirmed,
    is_me: id == user.id,
  })
}

export mutation ask_to_join(user: User, edit db: State, edit tx: Tx, firm_id: Text) {
  if not db.is_admitted(firm_id) { fail calls.not_found("That firm isn't on the board.") }

  firms.take_seat(edit db, tx, user, firm_id, false)
}

export mutation stop_asking(user: User, edit db: State) {
  seat = db.seats.get(user.id) else return
  if seat.is_confirmed { fail calls.invalid("You've already been let in.") }
  db.seats.remove(user.id)
}

export mutation let_in(user: User, edit db: State, person_id: Text) {
  seat = access.seat(db, access.viewer(db, user), person_id)
  db.seats.put(person_id, Seat { ..seat, is_confirmed: true })
}

// Removes a colleague, someone who has asked to join, or the user themselves.
export mutation remove(user: User, edit db: State, edit tx: Tx, person_id: Text) {
  viewer = access.viewer(db, user)
  _ = access.seat(db, viewer, person_id)
  db.seats.remove(person_id)

  // Otherwise they could repeat an old call, and be sent its answer again.
  tx.withhold_stored_responses(person_id)

  if not db.has_active_person(tx.members, viewer.firm_id) {
    fail calls.invalid(
      "You're the firm's last person who can sign in. Let a colleague in before you leave."
    )
  }
}
