// Signing in, and a user's own account.
import calls { Edit }
import server/backend { Password, Session, User }
import ./names { name_key }
import ./roles { Role }
import ./state { database, State }

pub type UserName = state.UserName

pub fn name_of(db: State, user_id: Str) -> Text { db.names.get(user_id) else "" }

pub data Me { name: UserName, role: Role }

export query me(user: User, db: State) -> Me {
  Me { name: own_name(db, user), role: roles.with_rank(user.role) }
}

export mutation rename(user: User, edit db: State, name: Edit<UserName>) -> UserName {
  new_name = name.over(own_name(db, user))
  set_name(edit db, user.id, new_name)
  new_name
}

// People may keep or recapitalize their own name, even one that already clashes.
pub fn set_name(edit db: State, user_id: Str, name: UserName) {
  claim succeeds == may_have(old db, user_id, name)
  claim if succeeds { db.names.row(user_id) == name } else { identical(db, old db) }
  claim identical(db, State { ..old db, names: db.names })
    and db.names.differs_only_at(old db.names, user_id)

  wanted = name_key(name)
  is_own = db.names.get(user_id) is some(own) and name_key(own) == wanted
  if not is_own and db.names.all().values().any(other => name_key(other) == wanted) {
    fail calls.invalid("Someone in the lab already has that name.", field: "name")
  }

  db.names.put(user_id, name)
}

spec fn may_have(db: State, user_id: Str, name: Str) -> Bool {
  is_called(db, user_id, name) or every id: Text { not is_called(db, id, name) }
}

spec fn is_called(db: State, id: Str, name: Str) -> Bool {
  db.names.row(id) is some(saved) and name_key(saved) == name_key(name)
}

fn own_name(db: State, user: User) -> UserName {
  db.names.get(user.id) else panic("every account is given a name")
}

// Nobody joins by themselves, since a stranger's answers would count toward a presenter's result.
// `people.invite` is the only way in. The page never calls this, which only tells other callers so.
export mutation join(
  edit _session: Session,
  name: UserName,
  email: Text,
  password: Password,
  code: Text?,
) by anyone {
  safe to repeat

  // A request with a field that isn't a parameter would get 400, and not this refusal.
  _ = (name, email, password, code)
  fail calls.forbidden("You need an invitation to join.")
}

export mutation sign_in(edit session: Session, email: Text, password: Password) by anyone {
  safe to repeat

  backend.sign_in(edit session, email, password, database)
}

export mutation change_password(
  edit session: Session,
  user: User,
  old_password: Password,
  new_password: Password,
) {
  backend.change_password(edit session, user, old_password, new_password, database, (_, _) => {})
}
