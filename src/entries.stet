// Entering a draw and withdrawing. The page names the apartment that it showed, so that someone who
// has just been moved doesn't act for another by mistake.
import calls
import time { Date }
import server/backend { After, Tx, User }
import server/rate
import ./access
import ./logbook
import ./state { Entry, State }
import ./wishes

export mutation enter(_user: User, edit db: State, edit tx: Tx, date: Date, apartment: Text) {
  spec lives_there = old db.homes.row(tx.user_id)?.apartment == apartment
  spec is_entered = old db.entries.row((date, apartment)) is not none
  spec may_add = wishes.may_add(old db, old tx.user_id, date, apartment, old tx.now)
  claim succeeds
    == (lives_there and (old db).takes_entries(date, old tx.now) and not is_entered and may_add)
  claim if succeeds {
    db.entries.row((date, apartment)) is some(entry)
      and entry.user_id == old tx.user_id
      and entry.at == old tx.now
  }

  home = access.own_home(db, tx, apartment)
  draw = db.open_draw(date, tx.now)
  if db.entries.get((date, apartment)) is some(entry) {
    author = access.author_name(db, entry, apartment) else "Someone"
    fail calls.invalid("{author} has already entered {apartment}.")
  }

  var rank = 0
  if draw.season is some(season) {
    access.check_may_add_wish(home, wishes.entries(db, season, apartment, tx.now), tx.now)
    rank = wishes.next_rank(db, season, apartment)
  }

  db.entries.insert((date, apartment), Entry { user_id: tx.user_id, at: tx.now, rank })
  logbook.record(
    edit db,
    edit tx,
    "entered {apartment} for {draw.holiday.title_on(date)}",
    draw: date,
  )
}

export mutation withdraw(user: User, date: Date, apartment: Text) -> After<Withdrawal, ()> {
  claim logbook.only_charges(user, fails)
  claim never uses rate.Rates except [rate.spend]
  claim never panics
  claim if succeeds { result.value == Withdrawal { date, apartment } }

  logbook.spend_allowance(user)
  After(Withdrawal { date, apartment })
}

data Withdrawal { date: Date, apartment: Text }

Withdrawal is backend.Change {
  fn save(self, _user: User, edit db: State, edit tx: Tx) {
    spec may_undo = access.may_undo(old db, old tx.user_id, @date, @apartment, old tx.now)
    claim succeeds == (may_undo and (old db).takes_entries(@date, old tx.now))
    claim if succeeds { db.entries.row((@date, @apartment)) is none }

    home = access.own_home(db, tx, @apartment)
    draw = db.open_draw(@date, tx.now)
    entry = db.entries.get((@date, @apartment))
      else fail calls.invalid("{@apartment} isn't in this draw.")
    access.check_may_undo(home, entry.at, tx.now)
    db.entries.remove((@date, @apartment))
    logbook.record(
      edit db,
      edit tx,
      "withdrew {@apartment} from {draw.holiday.title_on(@date)}",
      draw: @date,
    )
  }
}
