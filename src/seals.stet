// The test behind `State.invariants`: each draw has the seed of its fingerprint, and each seed has
// a draw. It looks at secret seeds, so main.stet lets nothing else call it.
import time { Date }
import server/private_rows { Private }
import ../share/lottery
import ./state { State }

pub spec fn all_hold(db: State) -> Bool {
  every date: Date { holds(db, date) }
}

spec fn holds(db: State, date: Date) -> Bool {
  sealed = db.seeds.row(date) else return db.draws.row(date) is none
  db.draws.row(date) is some(draw) and matches(sealed, draw.fingerprint)
}

pub spec fn matches(sealed: Private<Text>, fingerprint: Str) -> Bool {
  sealed.read(private_rows.read_as(state.seed_owner)) is some(seed)
    and lottery.fingerprint(seed) == fingerprint
}

pub proof fn hold_on_a_new_server() { claim all_hold(State {}) }

pub fn still_hold(before: State, after: State) -> Bool {
  // At a start `before` is empty, and the proof needs to see every row tested.
  claim if result and before.draws.size() == 0 { all_hold(after) }

  if before.draws.size() == 0 { return are_all_sealed(after) }
  after.draws.all_changes(before.draws, (date, _, _) => is_sealed(after, date))
    and after.seeds.all_changes(before.seeds, (date, _, _) => is_sealed(after, date))
}

fn are_all_sealed(db: State) -> Bool {
  claim result == all_hold(db)

  dates = db.draws.all().keys() + db.seeds.all().keys()
  dates.all(date => is_sealed(db, date))
}

fn is_sealed(db: State, date: Date) -> Bool {
  claim result == holds(db, date)

  sealed = db.seeds.get(date) else return not db.draws.has(date)
  seed = sealed.read(private_rows.read_as(state.seed_owner)) else return false
  db.draws.get(date)?.fingerprint == lottery.fingerprint(seed)
}
