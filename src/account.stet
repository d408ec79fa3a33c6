// Signing in, and a user's own account.
import calls { Edit }
import server/backend { Password, Session, User }
import ./roles
import ./state { database, State }

pub type UserName = state.UserName

// What the page needs to choose its links and buttons. The server still checks each call.
pub data Me { name: UserName, is_heard: Bool, teaches: Bool, coordinates: Bool }

export query me(user: User, db: State) -> Me {
  Me {
    name: db.name_of(user.id),
    is_heard: db.is_speaker(user.id),
    teaches: roles.teaches(user.role),
    coordinates: roles.coordinates(user.role),
  }
}

export mutation rename(user: User, edit db: State, name: Edit<UserName>) -> UserName {
  new_name = name.over(db.names.get(user.id) else fail calls.not_found())
  db.names.put(user.id, new_name)
  new_name
}

export mutation sign_in(edit session: Session, email: Text, password: Password) by anyone {
  safe to repeat

  backend.sign_in(edit session, email, password, database)
}

export mutation change_password(
  edit session: Session,
  user: User,
  old_password: Password,
  new_password: Password,
) {
  backend.change_password(edit session, user, old_password, new_password, database, (_, _) => {})
}
