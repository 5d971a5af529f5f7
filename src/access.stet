// Who may see and do what. Queries and mutations get their rows from these functions, and don't
// test the user themselves. What only managers may do takes `Staff`, which the server checks.
import calls
import time { Date }
import server/backend { Tx, User }
import server/store
import ../share/joining
import ../share/labels
import ./account
import ./roles
import ./seasons
import ./state { Draw, Entry, Home, LogEntry, State }

// Someone who may see the condominium. Only this module can make one.
pub check Viewer { pub readonly home: Home? }

pub fn is_let_in(db: State, user: User) -> Bool {
  db.homes.has(user.id) or roles.is_manager(user.role)
}

pub fn viewer(db: State, user: User) -> Viewer {
  claim succeeds == (db.homes.has(user.id) or roles.is_manager(user.role))

  if not is_let_in(db, user) {
    refusal = calls.forbidden("The manager hasn't assigned you to an apartment yet.")
    fail refusal.with_code(joining.waiting_code)
  }

  Viewer { home: db.homes.get(user.id) }
}

// Every apartment's label, in order.
pub fn apartments(db: State, _viewer: Viewer) -> List<Text> {
  db.apartments.all().keys().sorted_by(label => labels.sort_key(label))
}

// Neighbors see each other's names, but not their email addresses.
pub fn resident_names(db: State, _viewer: Viewer, apartment: Str) -> List<Text> {
  user_ids = db.homes.all_with_key(it => it.apartment, apartment).keys()
  user_ids.map(id => account.name_of(db, id)).sorted()
}

// It's none if they've moved since, as they may have taken a name that the logbook doesn't know.
pub fn author_name(db: State, entry: Entry, apartment: Str) -> Text? {
  home = try db.homes.get(entry.user_id)
  if home.apartment != apartment or home.since > entry.at { return none }
  account.name_of(db, entry.user_id)
}

// Every draw, in the order of their dates.
pub fn draws(db: State, _viewer: Viewer) -> List<(Date, Draw)> { db.draws.all().to_list() }

pub fn draw(db: State, _viewer: Viewer, date: Date) -> Draw {
  db.draws.get(date) else fail calls.not_found("There's no draw for that date.")
}

pub fn season_dates(db: State, _viewer: Viewer, season: Str) -> List<Date> {
  dates = seasons.dates_of(db, season)
  if dates.is_empty() { fail calls.not_found("There's no such season.") }
  dates
}

pub fn logbook(db: State, _viewer: Viewer) -> store.Iter<Text, LogEntry> {
  from db

  db.logbook.all().reversed()
}

// ## Acting for an apartment

// Being a manager makes no difference here.
pub fn own_home(db: State, tx: Tx, apartment: Str) -> Home {
  claim succeeds == (db.homes.get(tx.user_id)?.apartment == apartment)

  if db.homes.get(tx.user_id) is some(home) and home.apartment == apartment { return home }
  fail calls.forbidden("Only someone who lives in {apartment} can do that.")
}

// The user has lived in the apartment since it was entered in this draw, or for a week.
pub spec fn may_undo(db: State, user_id: Str, date: Date, apartment: Text, now: Moment) -> Bool {
  home = db.homes.row(user_id) else return false
  entry = db.entries.row((date, apartment)) else return false
  home.apartment == apartment and (home.since <= entry.at or home.since + 168h <= now)
}

const settling_in = 168h

// Without this, a manager could move into a rival's apartment, withdraw its entry or give up its
// date, and move out before anyone noticed. `settled_at` is when it entered, or took the date.
fn has_to_wait(home: Home, settled_at: Moment, now: Moment) -> Bool {
  home.since > settled_at and now < home.since + settling_in
}

pub fn check_may_undo(home: Home, settled_at: Moment, now: Moment) {
  if has_to_wait(home, settled_at, now) {
    fail calls.forbidden(
      "That was settled before you moved into {home.apartment}. Ask another of its residents, or wait a week from when you moved in."
    )
  }
}

// An apartment that gets a date which it didn't want has no loss, and isn't passed another.
pub fn check_may_add_wish(home: Home, wished: [Entry], now: Moment) {
  if wished.any(entry => has_to_wait(home, entry.at, now)) {
    fail calls.forbidden(
      "{home.apartment} had wishes in this season before you moved in. Ask another of its residents to add this one, or wait a week from when you moved in."
    )
  }
}
