// Reads a season, which is the draws that have its id.
import calls
import time { Date }
import ../share/holidays
import ../share/sharing { Orders, Sharing, Wishes }
import ./state { State }
import ./wishes

// Soonest first, with any that have lapsed.
pub fn dates_of(db: State, season: Str) -> List<Date> {
  claim every date: Date { result.has(date) == (db.draws.row(date)?.season == season) }
  claim result.all_distinct(it => it)

  db.draws.all_with_key(it => it.season, season).keys()
}

// Returns the dates that haven't gone by if the season is still taking entries, and otherwise fails
// with the reason.
pub fn open_dates(db: State, season: Str, now: Moment) -> List<Date> {
  claim succeeds == takes_entries(db, season, now)
  claim if succeeds {
    every date: Date { result.has(date) == is_coming(db, season, date, now) }
  }

  claim if succeeds { result.all_distinct(it => it) }

  dates = dates_of(db, season)
  if dates.is_empty() { fail calls.not_found("There's no such season.") }
  if db.sharings.has(season) or dates.any(date => db.drawings.has(date)) {
    fail calls.invalid("This season has already been drawn, and can't be changed.")
  }

  coming = dates.filter(date => holidays.day_of(now) <= date)
  if coming.is_empty() { fail calls.invalid("Those holidays have gone by.") }
  coming
}

pub spec fn is_coming(db: State, season: Str, date: Date, now: Moment) -> Bool {
  db.draws.row(date)?.season == season and holidays.day_of(now) <= date
}

pub spec fn takes_entries(db: State, season: Str, now: Moment) -> Bool {
  db.sharings.row(season) is none
    and (every date: Date {
      db.draws.row(date)?.season != season or db.drawings.row(date) is none
    })
    and (any date: Date { is_coming(db, season, date, now) })
}

// How the season's dates are shared out, once they've been drawn.
pub fn share_out(db: State, season: Str) -> Sharing {
  // No apartment gets two dates.
  claim every date, _ in result {
    every other, _ in result {
      date == other or given_to(db, result, date) != given_to(db, result, other)
    }
  }

  // An apartment gets each date that it entered, or one that it ranked higher, unless that date
  // went to an apartment that's earlier in its order.
  claim every date: Date {
    if db.draws.row(date)?.season == season and db.drawings.row(date) is some(drawing) {
      every position in 0..drawing.steps.size {
        is_treated_fairly(db, result, date, position, drawing.steps[position].entrant.apartment)
      }
    }
  }

  orders = orders_of(db, season)
  wished = wishes_in(db, orders)
  shared = sharing.share(orders, wished)
  prove every date, _ in shared {
    given_to(db, shared, date) == sharing.holder(orders, shared, date)
  }

  prove every date, order in orders {
    every position in 0..order.size {
      is_treated_fairly(db, shared, date, position, order[position])
    }
  } by {
    fair_by_rank(db, orders, shared, date, position, wished[order[position]])
  }

  shared
}

// The sharing goes by a list of wishes, which is in the order of the entries' ranks.
proof fn fair_by_rank(
  db: State,
  orders: Orders,
  shared: Sharing,
  date: Date,
  position: Int,
  ranking: [Date],
) {
  require orders.has(date) and 0 <= position < orders[date].size

  spec apartment = orders[date][position]

  require wishes.is_ranking(db, orders.keys(), apartment, ranking)
  require sharing.is_fair_to(orders, shared, apartment, ranking)
  require every got, _ in shared {
    given_to(db, shared, got) == sharing.holder(orders, shared, got)
  }

  claim is_treated_fairly(db, shared, date, position, apartment)

  rank = ranking.find(date) else return
  if sharing.is_turned_down(orders, shared, apartment, ranking[rank]) { return }
  better = ranking[..rank + 1].find_where(it => sharing.holder(orders, shared, it) == apartment)
    else return
  prove ranking.has(ranking[better]) and given_to(db, shared, ranking[better]) == apartment
}

spec fn given_to(db: State, shared: Sharing, date: Date) -> Text? {
  db.drawings.row(date)?.steps.get(try shared.get(date))?.entrant.apartment
}

spec fn is_treated_fairly(
  db: State,
  shared: Sharing,
  date: Date,
  position: Int,
  apartment: Text,
) -> Bool {
  entry = db.entries.row((date, apartment)) else return true
  if shared.get(date) is some(earlier) and earlier < position { return true }
  any got: Date {
    given_to(db, shared, got) == apartment
      and db.entries.row((got, apartment)) is some(better)
      and better.rank <= entry.rank
  }
}

fn orders_of(db: State, season: Str) -> Orders {
  claim every date: Date {
    result.get(date)
      == if db.draws.row(date)?.season == season {
        db.drawings.row(date)?.steps.map(step => step.entrant.apartment)
      } else {
        none
      }
  }

  var orders = Orders()
  dates = dates_of(db, season)
  for done, date in dates {
    invariant every day: Date {
      orders.get(day)
        == if dates[..done].has(day) {
          db.drawings.row(day)?.steps.map(step => step.entrant.apartment)
        } else {
          none
        }
    }

    drawing = db.drawings.get(date) else continue
    orders[date] = drawing.steps.map(step => step.entrant.apartment)
  }

  orders
}

// The wishes of every apartment that's in one of the orders, for just those dates.
fn wishes_in(db: State, orders: Orders) -> Wishes {
  claim every _, order in orders {
    every apartment in order { result.has(apartment) }
  }

  claim every apartment, ranking in result {
    wishes.is_ranking(db, orders.keys(), apartment, ranking)
  }

  var all = Wishes()
  dates = orders.keys()
  for _, order in orders {
    for apartment in order {
      if not all.has(apartment) { all[apartment] = wishes.of(db, dates, apartment) }
    }
  }

  all
}

// Each is like "Easter 2027".
pub fn titles(db: State, dates: [Date]) -> List<Text> {
  dates.map(date => db.draws.get(date)?.holiday.title_on(date) else panic("that date has a draw"))
}

// As in "the season from Christmas Eve 2027 to New Year's Eve 2027".
pub fn name_of(db: State, season: Str) -> Text {
  "the {holidays.season_name(titles(db, dates_of(db, season)))}"
}
