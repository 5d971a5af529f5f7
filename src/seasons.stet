// Reads a season, which is the draws that have its id.
import calls
import time { Date }
import ../share/holidays
import ../share/sharing { Orders, Sharing, Wishes }
import ./state { State }
import ./wishes

// Soonest first, with any that have lapsed.
pub fn dates_of(db: State, season: Str) -> List<Date> {
  claim every date: Date { result.has(date) == (db.draws.row(date)?.season == season) }
  claim result.all_distinct(it => it)

  db.draws.all_with_key(it => it.season, season).keys()
}

// Returns the dates that haven't gone by if the season is still taking entries, and otherwise fails
// with the reason.
pub fn open_dates(db: State, season: Str, now: Moment) -> List<Date> {
  dates = dates_of(db, season)
  if dates.is_empty() { fail calls.not_found("There's no such season.") }
  if db.sharings.has(season) or dates.any(date => db.drawings.has(date)) {
    fail calls.invalid("This season has already been drawn, and can't be changed.")
  }

  coming = dates.filter(date => holidays.day_of(now) <= date)
  if coming.is_empty() { fail calls.invalid("Those holidays have gone by.") }
  coming
}

// How the season's dates are shared out, once they've been drawn.
pub fn share_out(db: State, season: Str) -> Sharing {
  orders = orders_of(db, season)
  sharing.share(orders, wishes_in(db, orders))
}

fn orders_of(db: State, season: Str) -> Orders {
  var orders = Orders()
  for date in dates_of(db, season) {
    drawing = db.drawings.get(date) else continue
    orders[date] = drawing.steps.map(step => step.entrant.apartment)
  }

  orders
}

// The wishes of every apartment that's in one of the orders, for just those dates.
fn wishes_in(db: State, orders: Orders) -> Wishes {
  var all = Wishes()
  dates = orders.keys()
  for _, order in orders {
    for apartment in order {
      if not all.has(apartment) { all[apartment] = wishes.of(db, dates, apartment) }
    }
  }

  all
}

// Each is like "Easter 2027".
pub fn titles(db: State, dates: [Date]) -> List<Text> {
  dates.map(date => db.draws.get(date)?.holiday.title_on(date) else panic("that date has a draw"))
}

// As in "the season from Christmas Eve 2027 to New Year's Eve 2027".
pub fn name_of(db: State, season: Str) -> Text {
  "the {holidays.season_name(titles(db, dates_of(db, season)))}"
}
