// Signing in, and a user's own account.
import calls { Edit }
import server/backend { Password, Session, User }
import server/members { Members }
import ./access
import ./state { database, State }

pub type UserName = state.UserName

pub fn name_of(db: State, user_id: Str) -> Text { db.names.get(user_id) else "" }

pub fn phone_of(db: State, user_id: Str) -> Text { db.phones.get(user_id) else "" }

// A mutation has the accounts in `tx.members`. A query gets them from `database.members()`, and so
// can't take `db`.
pub fn is_disabled(accounts: Members, user_id: Str) -> Bool {
  accounts.get(user_id)?.disabled == true
}

// What colleagues are shown of someone.
pub data Profile { name: UserName, phone: state.Phone }

pub data Me { profile: Profile, is_manager: Bool }

fn profile_of(db: State, user: User) -> Profile {
  name = db.names.get(user.id) else panic("an account is given a name when it's added")
  Profile { name, phone: db.phones.get(user.id) else "" }
}

export query me(user: User, db: State) -> Me {
  Me { profile: profile_of(db, user), is_manager: access.is_manager(user) }
}

export mutation update_profile(user: User, edit db: State, change: Edit<Profile>) -> Profile {
  profile = change.over(profile_of(db, user))
  db.names.put(user.id, profile.name)
  db.phones.put(user.id, profile.phone)
  profile
}

export mutation sign_in(edit session: Session, email: Text, password: Password) by anyone {
  safe to repeat

  backend.sign_in(edit session, email, password, database)
}

export mutation change_password(
  edit session: Session,
  user: User,
  old_password: Password,
  new_password: Password,
) {
  backend.change_password(edit session, user, old_password, new_password, database, (_, _) => {})
}
