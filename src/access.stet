// Who may see and do what. Queries and mutations get their rows from these functions, and don't
// test the user themselves.
import calls
import server/backend { User }
import ./roles { Role }
import ./rows { Seat }
import ./state { State }

pub fn is_coordinator(user: User) -> Bool { user.role >= Role.coordinator.rank() }

// Someone who works at a firm that has been admitted. Only this module can make one, so an export
// can't skip the check, or ask as another firm.
pub check Viewer { pub readonly firm_id: Text }

pub fn find_viewer(db: State, user: User) -> Viewer? {
  claim if result is some(found) { db.works_at(user.id, found.firm_id) }

  seat = try db.seats.get(user.id)
  firm = try db.firms.get(seat.firm_id)
  if not seat.is_confirmed or firm.standing == :waiting { return none }
  Viewer { firm_id: seat.firm_id }
}

pub fn viewer(db: State, user: User) -> Viewer {
  find_viewer(db, user) else fail calls.forbidden("That's only for firms that are on the board.")
}

pub fn check_may_list_equipment(db: State, user: User) {
  if not is_coordinator(user) { _ = viewer(db, user) }
}

// The seat of one of the firm's people, or of someone who has asked to join it.
pub fn seat(db: State, viewer: Viewer, person_id: Str) -> Seat {
  if db.seats.get(person_id) is some(found) and found.firm_id == viewer.firm_id { return found }
  fail calls.not_found("They're no longer in your firm, or asking to join it.")
}
