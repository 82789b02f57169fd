// Signing in, and a user's own account.
import calls { Edit }
import server/backend { Password, Session, User }
import ../share/plans { Colleague }
import ./access
import ./state { database, State }

pub type UserName = state.UserName

pub fn name_of(db: State, user_id: Str) -> UserName {
  db.names.get(user_id) else "A former colleague"
}

pub fn colleague(db: State, id: Str) -> Colleague { Colleague { id, name: name_of(db, id) } }

pub data Me { name: UserName, is_recruiter: Bool, is_admin: Bool }

export query me(user: User, db: State) -> Me {
  Me {
    name: name_of(db, user.id),
    is_recruiter: access.is_recruiter(user),
    is_admin: access.is_admin(user),
  }
}

export mutation rename(user: User, edit db: State, name: Edit<UserName>) -> UserName {
  new_name = name.over(name_of(db, user.id))
  db.names.put(user.id, new_name)
  new_name
}

// Nobody signs up, since people only get in by `people.invite`. The page never calls this, and it's
// only here to tell any other caller so.
export mutation join(
  edit _session: Session,
  name: UserName,
  email: Text,
  password: Password,
  code: Text?,
) by anyone {
  safe to repeat

  _ = (name, email, password, code)  // A call with a field that isn't listed gets another answer.
  fail calls.forbidden("You need an invitation to join.")
}

export mutation sign_in(edit session: Session, email: Text, password: Password) by anyone {
  safe to repeat

  backend.sign_in(edit session, email, password, database)
}

export mutation change_password(
  edit session: Session,
  user: User,
  old_password: Password,
  new_password: Password,
) {
  backend.change_password(edit session, user, old_password, new_password, database, (_, _) => {})
}
