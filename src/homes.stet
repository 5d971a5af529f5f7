// Who lives in which apartment. A newcomer says where they live, and a manager decides.
import calls { Seen }
import server/backend { Staff, Tx, User }
import ./account
import ./logbook
import ./news
import ./state { Home, State }

pub type ClaimedHome = state.ClaimedHome

// Where a manager saw someone living when they chose to move them.
pub data Placement { key user_id: Text, apartment: Text? }

pub fn placement_of(db: State, user_id: Str) -> Placement {
  Placement { user_id, apartment: db.homes.get(user_id)?.apartment }
}

export query my_claim(user: User, db: State) -> Text? { db.claimed_homes.get(user.id) }

// This is only a hint for the manager, and gives no access.
export mutation claim_home(user: User, edit db: State, apartment: ClaimedHome) {
  if db.homes.has(user.id) {
    fail calls.invalid("You have an apartment already. If you've moved, tell the manager.")
  }

  db.claimed_homes.put(user.id, apartment)
}

export mutation assign(
  _: Staff,
  edit db: State,
  edit tx: Tx,
  seen: Seen<Placement>,
  apartment: Text,
) {
  user_id = seen.value.user_id
  member = tx.members.get(user_id) else fail calls.not_found("That person has been removed.")
  if member.disabled { fail calls.invalid("Enable their account first.") }
  seen.check_unchanged(placement_of(db, user_id))
  move_in(edit db, edit tx, user_id, apartment)
}

export mutation unassign(_: Staff, edit db: State, edit tx: Tx, seen: Seen<Placement>) {
  seen.check_unchanged(placement_of(db, seen.value.user_id))
  move_out(edit db, edit tx, seen.value.user_id)
}

pub fn move_in(edit db: State, edit tx: Tx, user_id: Str, apartment: Str) {
  if not db.apartments.has(apartment) {
    fail calls.invalid("There's no such apartment. Add it first.", field: "apartment")
  }

  if db.homes.get(user_id)?.apartment == apartment { return }
  move_out(edit db, edit tx, user_id)
  db.homes.put(user_id, Home { apartment, since: tx.now })

  name = account.name_of(db, user_id)
  logbook.record(edit db, edit tx, "assigned {name} to {apartment}")
  news.moved_in(edit db, edit tx, name, apartment)
}

pub fn move_out(edit db: State, edit tx: Tx, user_id: Str) {
  db.claimed_homes.remove(user_id)
  home = db.homes.get(user_id) else return
  db.homes.remove(user_id)
  logbook.record(edit db, edit tx, "moved {account.name_of(db, user_id)} out of {home.apartment}")
  news.moved_out(edit db, edit tx, user_id, home.apartment)
}
