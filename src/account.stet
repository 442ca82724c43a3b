// Joining, signing in, and a user's own account.
import calls
import server/backend { Now, Password, ServerZone, Session, User }
import ../share/joining { anyone_may_join }
import ./access
import ./account_mail
import ./calendar
import ./roles { Role }
import ./rows
import ./state { database, State }

pub type UserName = rows.UserName

pub fn name_of(db: State, user_id: Str) -> Text { db.names.get(user_id) else "" }

// How far someone has got with a firm, and its name.
pub type Place = no_firm | asking(Text) | registered(Text) | working(Text)

// What the page needs to know about the person who is signed in.
pub data Me {
  name: Text,
  is_coordinator: Bool,
  place: Place,
  wants_mail: Bool,
  firms_waiting: Int,
  today: Int,
}

fn place_of(db: State, user: User) -> Place {
  seat = db.seats.get(user.id) else return :no_firm
  firm = db.firms.get(seat.firm_id) else return :no_firm
  if not seat.is_confirmed {
    :asking(firm.details.name)
  } else if firm.standing == :waiting {
    :registered(firm.details.name)
  } else {
    :working(firm.details.name)
  }
}

export query me(user: User, db: State, now: Now, zone: ServerZone) -> Me {
  Me {
    name: name_of(db, user.id),
    is_coordinator: access.is_coordinator(user),
    place: place_of(db, user),
    wants_mail: db.seats.get(user.id)?.wants_mail == true,
    firms_waiting: access.count_waiting_firms(db, user),
    today: calendar.today(now, zone),
  }
}

export mutation set_wants_mail(user: User, edit db: State, wants_mail: Bool) {
  seat = access.seat(db, access.viewer(db, user), user.id)
  db.seats.put(user.id, rows.Seat { ..seat, wants_mail })
}

export query is_admin(user: User) -> Bool { user.role >= Role.admin.rank() }

// The page calls this twice: the first call mails a code, and the second brings it. Without that, a
// stranger could take someone's address, and be given their records by staff who go by it. The
// function that's passed last runs in the transaction that adds the user. It can refuse them or
// save rows.
export mutation join(
  edit session: Session,
  name: UserName,
  email: Text,
  password: Password,
  code: Text?,
) by anyone {
  safe to repeat

  if not anyone_may_join { fail calls.forbidden("You need an invitation to join.") }
  account_mail.check_can_send()
  backend.sign_up_with_code(edit session, email, password, code, database, (draft, user) => {
    draft.state.names.insert(user.id, name)
  })
}

export mutation sign_in(edit session: Session, email: Text, password: Password) by anyone {
  safe to repeat

  backend.sign_in(edit session, email, password, database)
}

export mutation change_password(
  edit session: Session,
  user: User,
  old_password: Password,
  new_password: Password,
) {
  backend.change_password(edit session, user, old_password, new_password, database, (_, _) => {})
}
