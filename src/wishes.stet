// An apartment's entries in a season are its wishes, which its residents can reorder.
import calls
import time { Date }
import server/backend { After, Tx, User }
import server/rate
import ../share/holidays
import ./access
import ./logbook
import ./seasons
import ./state { Entry, State }

// Those of these dates that the apartment has entered, with the one that it wants most first.
pub fn of(db: State, dates: [Date], apartment: Text) -> List<Date> {
  claim is_ranking(db, dates, apartment, result)
  claim if dates.all_distinct(it => it) { result.all_distinct(it => it) }

  dates
    .filter(date => db.entries.has((date, apartment)))
    .sorted_by(date => rank_of(db, date, apartment))
}

pub spec fn is_ranking(db: State, dates: [Date], apartment: Text, ranking: [Date]) -> Bool {
  (every date: Date {
    ranking.has(date) == (dates.has(date) and db.entries.has((date, apartment)))
  })
    and every later in 0..ranking.size {
      every earlier in 0..later {
        rank_of(db, ranking[earlier], apartment) <= rank_of(db, ranking[later], apartment)
      }
    }
}

fn rank_of(db: State, date: Date, apartment: Text) -> Int {
  db.entries.get((date, apartment))?.rank else 0
}

// The apartment's entries for those of the season's dates that are still to come.
pub fn entries(db: State, season: Str, apartment: Text, now: Moment) -> List<Entry> {
  coming = seasons.dates_of(db, season).filter(date => holidays.day_of(now) <= date)
  coming.filter_map(date => db.entries.get((date, apartment)))
}

// The rank that puts a new entry after the apartment's other wishes.
pub fn next_rank(db: State, season: Str, apartment: Text) -> Int {
  claim every date: Date {
    if db.draws.row(date)?.season == season and db.entries.row((date, apartment)) is some(entry) {
      entry.rank < result
    }
  }

  last = of(db, seasons.dates_of(db, season), apartment).last() else return 0
  rank_of(db, last, apartment) + 1
}

// The date is in no season, or the user could withdraw each wish that the apartment has in it.
pub spec fn may_add(db: State, user_id: Str, date: Date, apartment: Text, now: Moment) -> Bool {
  season = db.draws.row(date)?.season else return true
  every wished: Date {
    if seasons.is_coming(db, season, wished, now) and db.entries.has((wished, apartment)) {
      access.may_undo(db, user_id, wished, apartment, now)
    }
  }
}

export mutation reorder(
  user: User,
  season: Text,
  apartment: Text,
  ranking: List<Date>,
) -> After<Reordering, ()> {
  claim logbook.only_charges(user, fails)
  claim never uses rate.Rates except [rate.spend]
  claim never panics
  claim if succeeds { result.value == Reordering { season, apartment, ranking } }

  logbook.spend_allowance(user)
  After(Reordering { season, apartment, ranking })
}

data Reordering { season: Text, apartment: Text, ranking: List<Date> }

Reordering is backend.Change {
  fn save(self, _user: User, edit db: State, edit tx: Tx) {
    // The season is open, the ranking has all the wishes, and the user could withdraw each.
    claim if succeeds { seasons.takes_entries(old db, @season, old tx.now) }
    claim if succeeds {
      every date: Date {
        @ranking.has(date)
          == (seasons.is_coming(old db, @season, date, old tx.now)
            and (old db).entries.has((date, @apartment)))
      }
    }

    claim if succeeds {
      every date in @ranking {
        access.may_undo(old db, old tx.user_id, date, @apartment, old tx.now)
      }
    }

    claim if succeeds {
      every i in 0..@ranking.size { db.entries.row((@ranking[i], @apartment))?.rank == i }
    }

    home = access.own_home(db, tx, @apartment)
    wished = of(db, seasons.open_dates(db, @season, tx.now), @apartment)
    if wished.is_empty() { fail calls.invalid("{@apartment} isn't in this season.") }
    spec entered = wished
    if @ranking.sorted() != wished.sorted() {
      fail calls.invalid(
        "A ranking has to list each date that {@apartment} has entered, just once."
      )
    }

    prove every date: Date { @ranking.has(date) == entered.has(date) }
    prove @ranking.all_distinct(it => it)
    for rank, date in @ranking {
      invariant every i in 0..rank { db.entries.row((@ranking[i], @apartment))?.rank == i }
      invariant every key: (Date, Text) { db.entries.row(key)?.at == (old db).entries.row(key)?.at }

      invariant every key: (Date, Text) {
        db.entries.row(key) == (old db).entries.row(key)
          or (key.1 == @apartment and @ranking[..rank].has(key.0))
      }

      invariant every done in @ranking[..rank] {
        access.may_undo(old db, old tx.user_id, done, @apartment, old tx.now)
      }

      entry = db.entries.get((date, @apartment)) else panic("a wish is an entry")
      access.check_may_undo(home, entry.at, tx.now)
      db.entries.put((date, @apartment), Entry { ..entry, rank })
    }

    deed = "ranked {@apartment}'s wishes: {seasons.titles(db, @ranking).join(", then ")}"
    logbook.record(edit db, edit tx, deed, season: seasons.dates_of(db, @season))
  }
}
