// Signing in, and a user's own account.
import calls { Edit }
import server/backend { Password, Session, Tx, User }
import ./access
import ./names
import ./state { database, State }

pub type UserName = state.UserName

pub fn name_of(db: State, user_id: Str) -> Text { db.names.get(user_id) else "" }

pub data Me { id: Text, name: UserName, is_lead: Bool, is_admin: Bool }

export query me(user: User, db: State) -> Me {
  Me {
    id: user.id,
    name: own_name(db, user.id),
    is_lead: access.is_lead(user),
    is_admin: access.is_admin(user),
  }
}

// The first admin needs this, since they start out as "Admin".
export mutation rename(_: User, edit db: State, edit tx: Tx, name: Edit<UserName>) -> UserName {
  new_name = name.over(own_name(db, tx.user_id))
  names.set(edit db, tx.user_id, new_name)
  new_name
}

fn own_name(db: State, user_id: Str) -> UserName {
  db.names.get(user_id) else panic("every account is given a name")
}

// Nobody creates their own account, since a second one could credit their own posts. The page
// doesn't call this, which is only here to tell a stranger so.
export mutation join(
  edit _session: Session,
  name: UserName,
  email: Text,
  password: Password,
  code: Text?,
) by anyone {
  safe to repeat

  // Without these parameters, a caller would only be told that their fields aren't known.
  _ = (name, email, password, code)
  fail calls.forbidden("You need an invitation to join.")
}

export mutation sign_in(edit session: Session, email: Text, password: Password) by anyone {
  safe to repeat

  backend.sign_in(edit session, email, password, database)
}

export mutation change_password(
  edit session: Session,
  user: User,
  old_password: Password,
  new_password: Password,
) {
  backend.change_password(edit session, user, old_password, new_password, database, (_, _) => {})
}
