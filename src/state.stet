// What the server saves, and the rules that it follows. Rows are held in memory, and each change is
// synced to a log on disk before the reply is sent.
import server/members
import server/saved_state
import server/store
import ./roles { Role }

// A form shows the message that follows each `where`.
pub type UserName = Text
  where not it.is_blank() and it.char_count() <= 100, "Enter a name of up to 100 characters."

pub type ClaimedHome = Text
  where not it.is_blank() and it.char_count() <= 30, "Enter your apartment's number."

pub data Apartment { added_at: Moment }

// Where someone lives, and when the manager put them there.
pub data Home { apartment: Text, since: Moment }

pub data HomeIndexes { apartment: store.Index<Text> }

pub HomeIndexes is store.Indexes<Text, Home> {
  fn add_keys(edit self, _user_id: Text, home: Home) { @apartment.add(home.apartment) }
}

pub type State {
  // By user id. Show these to others, and not email addresses.
  pub names: store.Table<Text, UserName> = store.Table(),

  // By label. An apartment can't be renamed, since that would change who is in a drawn order.
  pub apartments: store.Table<Text, Apartment> = store.Table(),

  // By user id. A claimed home is only where a newcomer says that they live.
  pub homes: store.Table<Text, Home, store.InMemory, HomeIndexes> = store.Table(),
  pub claimed_homes: store.Table<Text, ClaimedHome> = store.Table(),
}

pub State is store.Tables

pub const database = saved_state.Database<State>.new()

// Users sign in with an email address that they've shown is theirs. Their session is in a cookie.
pub const store_options: saved_state.Options = saved_state.Options {
  members: members.Options {
    token_transport: :cookie,
    names: :confirmed_emails,
    top_role: Role.manager.rank(),  // So that a new manager can demote the last one.
  },
}

pub State is saved_state.Stored {
  keeps_members = true
  keeps_jobs = true
  staff_role = Role.manager.rank()

  // This runs after every change, whichever mutation, job or sign-up made it. If a rule is broken,
  // nothing is saved. state.tests breaks each one on purpose.
  fn rules(before: State, after: State, edit tx: saved_state.Tx) {
    // A new table won't compile until it's listed here.
    State { names, apartments, homes, claimed_homes: _ } = after
    is_manager = roles.is_manager(tx.role)

    only_own_name = names.all_changes(before.names, (id, _, _) => id == tx.user_id)
    tx.guard_rule("only a manager can set someone else's name", is_manager or only_own_name)

    same_apartments = apartments.all_changes(before.apartments, (_, _, _) => false)
    tx.guard_rule("only a manager can add or remove an apartment", is_manager or same_apartments)

    same_homes = homes.all_changes(before.homes, (_, _, _) => false)
    tx.guard_rule("only a manager can say who lives where", is_manager or same_homes)
  }
}
