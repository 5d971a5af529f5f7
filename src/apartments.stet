// The condominium's apartments, and how each has fared.
import calls
import fields
import time { Date }
import server/backend { Staff, Tx, User }
import ../share/holidays { Holiday }
import ../share/labels { Label }
import ../share/lottery
import ./access { Viewer }
import ./history
import ./logbook
import ./standing { Outcome, PastDraw }
import ./state { Apartment, State }

pub data ListedApartment {
  key label: Text,
  residents: List<Text>,
  wins: Int,
  losses: Int,
  chances: Int,
}

pub ListedApartment is fields.Fields

// One draw that an apartment was in.
pub data Attempt {
  key date: Date,
  holiday: Holiday,
  place: Int,
  entrant_count: Int,
  outcome: Outcome,
  season: Text?,
  is_loss: Bool,  // Of a season's dates, one at most is.
}

// A free date that an apartment took.
pub data TakenDate { key date: Date, holiday: Holiday, is_given_up: Bool }

pub data Record {
  apartment: ListedApartment,
  attempts: List<Attempt>,
  taken: List<TakenDate>,
  is_unused: Bool,
}

export query list(user: User, db: State) -> List<ListedApartment> {
  (viewer, past) = (access.viewer(db, user), history.past_draws(db))
  access.apartments(db, viewer).map(label => describe(db, viewer, past, label))
}

export query one(user: User, db: State, label: Text) -> Record {
  (viewer, past) = (access.viewer(db, user), history.past_draws(db))
  if not db.apartments.has(label) { fail calls.not_found("There's no such apartment.") }
  Record {
    apartment: describe(db, viewer, past, label),
    attempts: past.reversed().filter_map(draw => attempt(past, draw, label)),
    taken: past.reversed().filter_map(draw => taken_date(db, draw, label)),
    is_unused: db.is_unused(label),
  }
}

fn describe(db: State, viewer: Viewer, past: [PastDraw], label: Str) -> ListedApartment {
  losses = standing.count_losses(past, label)
  ListedApartment {
    label,
    residents: access.resident_names(db, viewer, label),
    wins: past.count(draw => draw.winner() == label),
    losses,
    chances: lottery.chances_after(losses),
  }
}

fn attempt(past: [PastDraw], draw: PastDraw, label: Str) -> Attempt? {
  Attempt {
    date: draw.date,
    holiday: draw.holiday,
    place: try draw.place_of(label),
    entrant_count: draw.order.size,
    outcome: try draw.outcome_for(label),
    season: draw.season,
    is_loss: standing.is_loss(past, draw, label),
  }
}

fn taken_date(db: State, draw: PastDraw, label: Text) -> TakenDate? {
  taking = try db.takings.get((draw.date, label))
  TakenDate { date: draw.date, holiday: draw.holiday, is_given_up: taking.is_given_up }
}

// Skips those that are there already, and returns how many were new.
export mutation add(_: Staff, edit db: State, edit tx: Tx, wanted: List<Label>) -> Int {
  size_before = db.apartments.size()
  for label in wanted {
    invariant every kept: Text {
      if (old db).apartments.has(kept) { db.apartments.has(kept) }
    }

    if not db.apartments.has(label) { db.apartments.insert(label, Apartment { added_at: tx.now }) }
  }

  added = db.apartments.size() - size_before
  if added == 0 { fail calls.invalid("None of those apartments is new.") }
  logbook.record(edit db, edit tx, "added {added.with_noun("apartment", "apartments")}")
  added
}

// For one that was added by mistake.
export mutation remove(_: Staff, edit db: State, edit tx: Tx, label: Text) {
  if not db.apartments.has(label) { fail calls.not_found("There's no such apartment.") }
  if not db.is_unused(label) {
    fail calls.invalid("An apartment that has residents, entries or taken dates can't be removed.")
  }

  db.apartments.remove(label)
  logbook.record(edit db, edit tx, "removed apartment {label}")
}
