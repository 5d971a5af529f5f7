// Joining, signing in, and a user's own account.
import calls { Edit }
import server/backend { After, Password, Session, Tx, User }
import ../share/joining { anyone_may_join }
import ./access
import ./account_mail
import ./logbook
import ./names
import ./roles
import ./state { database, State }

pub type UserName = state.UserName

pub fn name_of(db: State, user_id: Str) -> Text { db.names.get(user_id) else "" }

fn own_name(db: State, user: User) -> UserName {
  db.names.get(user.id) else panic("every account is added with a name")
}

pub data Me { name: UserName, apartment: Text?, is_manager: Bool }

export query me(user: User, db: State) -> Me {
  Me {
    name: own_name(db, user),
    apartment: db.homes.get(user.id)?.apartment,
    is_manager: roles.is_manager(user.role),
  }
}

export mutation rename(user: User, name: Edit<UserName>) -> After<Renaming, UserName> {
  logbook.spend_allowance(user)
  After(Renaming { name })
}

data Renaming { name: Edit<UserName> }

Renaming is backend.Change {
  // The logbook goes by names, so it says when someone who can appear in it takes a new one.
  fn save(self, user: User, edit db: State, edit tx: Tx) -> UserName {
    old_name = own_name(db, user)
    new_name = @name.over(old_name)
    names.check_legible(new_name)
    if new_name != old_name and access.is_let_in(db, user) {
      logbook.record(edit db, edit tx, "changed their name to {new_name}")
    }

    db.names.put(user.id, new_name)
    new_name
  }
}

// The page calls this twice: the first call mails a code, and the second brings it. Without that, a
// stranger could take someone's address, and be given their apartment by a manager who goes by it.
// The function that's passed last runs in the transaction that adds the user. It can refuse them or
// save rows.
export mutation join(
  edit session: Session,
  name: UserName,
  email: Text,
  password: Password,
  code: Text?,
) by anyone {
  safe to repeat

  if not anyone_may_join { fail calls.forbidden("You need an invitation to join.") }
  names.check_legible(name)
  account_mail.check_can_send()
  backend.sign_up_with_code(edit session, email, password, code, database, (draft, user) => {
    draft.state.names.insert(user.id, name)
  })
}

export mutation sign_in(edit session: Session, email: Text, password: Password) by anyone {
  safe to repeat

  backend.sign_in(edit session, email, password, database)
}

export mutation change_password(
  edit session: Session,
  user: User,
  old_password: Password,
  new_password: Password,
) {
  backend.change_password(edit session, user, old_password, new_password, database, (_, _) => {})
}
