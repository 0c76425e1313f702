// Joining, signing in, and a user's own account.
import calls { Edit }
import error
import server/backend { Password, Session, User }
import ../share/joining { anyone_may_join }
import ./access
import ./account_mail
import ./names
import ./state { database, State }

pub type UserName = state.UserName

pub fn name_of(db: State, user_id: Str) -> Text { db.names.get(user_id) else "" }

// People pass equipment to each other by name, so no two may share one.
pub fn check_name_is_free(db: State, user_id: Str, name: Str) {
  wanted = names.key_of(name)
  for (id, taken) in db.names.all().to_list() {
    if id != user_id and names.key_of(taken) == wanted {
      fail calls.invalid("Someone is already called {taken}. Add a surname or an initial.")
    }
  }
}

pub data Me { name: UserName, is_keeper: Bool }

export query me(user: User, db: State) -> Me {
  Me { name: db.names.get(user.id) else "Reporter", is_keeper: access.is_keeper(user) }
}

export mutation rename(user: User, edit db: State, name: Edit<UserName>) -> UserName {
  new_name = name.over(db.names.get(user.id) else "Reporter")
  check_name_is_free(db, user.id, new_name)
  db.names.put(user.id, new_name)
  new_name
}

// The page calls this twice: the first call mails a code, and the second brings it. Without that, a
// stranger could take someone's address, and be given their records by keepers who go by it. The
// function that's passed last runs in the transaction that adds the user. It can refuse them or
// save rows.
export mutation join(
  edit session: Session,
  name: UserName,
  email: Text,
  password: Password,
  code: Text?,
) by anyone {
  safe to repeat

  if not anyone_may_join { fail calls.forbidden("You need an invitation to join.") }
  account_mail.check_can_send()
  backend.sign_up_with_code(edit session, email, password, code, database, (draft, user) => {
    check_name_is_free(draft.state, user.id, name) catch _ {
      fail error.new(409, "Someone already has that name.")
    }

    draft.state.names.insert(user.id, name)
  })
}

export mutation sign_in(edit session: Session, email: Text, password: Password) by anyone {
  safe to repeat

  backend.sign_in(edit session, email, password, database)
}

export mutation change_password(
  edit session: Session,
  user: User,
  old_password: Password,
  new_password: Password,
) {
  backend.change_password(edit session, user, old_password, new_password, database, (_, _) => {})
}
