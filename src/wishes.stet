// An apartment's entries in a season are its wishes, which its residents can reorder.
import calls
import time { Date }
import server/backend { After, Tx, User }
import ./access
import ./logbook
import ./seasons
import ./state { Entry, State }

// Those of these dates that the apartment has entered, with the one that it wants most first.
pub fn of(db: State, dates: [Date], apartment: Text) -> List<Date> {
  dates
    .filter(date => db.entries.has((date, apartment)))
    .sorted_by(date => rank_of(db, date, apartment))
}

fn rank_of(db: State, date: Date, apartment: Text) -> Int {
  db.entries.get((date, apartment))?.rank else 0
}

// The rank that puts a new entry after the apartment's other wishes.
pub fn next_rank(db: State, season: Str, apartment: Text) -> Int {
  last = of(db, seasons.dates_of(db, season), apartment).last() else return 0
  rank_of(db, last, apartment) + 1
}

export mutation reorder(
  user: User,
  season: Text,
  apartment: Text,
  ranking: List<Date>,
) -> After<Reordering, ()> {
  logbook.spend_allowance(user)
  After(Reordering { season, apartment, ranking })
}

data Reordering { season: Text, apartment: Text, ranking: List<Date> }

Reordering is backend.Change {
  fn save(self, _user: User, edit db: State, edit tx: Tx) {
    home = access.own_home(db, tx, @apartment)
    wished = of(db, seasons.open_dates(db, @season, tx.now), @apartment)
    if wished.is_empty() { fail calls.invalid("{@apartment} isn't in this season.") }
    if @ranking.sorted() != wished.sorted() {
      fail calls.invalid(
        "A ranking has to list each date that {@apartment} has entered, just once."
      )
    }

    for rank, date in @ranking {
      entry = db.entries.get((date, @apartment)) else panic("a wish is an entry")
      access.check_may_undo(home, entry, tx.now)
      db.entries.put((date, @apartment), Entry { ..entry, rank })
    }

    deed = "ranked {@apartment}'s wishes: {seasons.titles(db, @ranking).join(", then ")}"
    logbook.record(edit db, edit tx, deed, season: seasons.dates_of(db, @season))
  }
}
