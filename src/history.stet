// Reads the saved draws as standing.stet needs them.
import time { Date }
import ../share/holidays { Holiday }
import ../share/labels
import ../share/lottery { Entrant }
import ./seasons
import ./standing { PastDraw }
import ./state { Drawing, State }

// Every draw that has been made, in the order of their holidays.
pub fn past_draws(db: State) -> List<PastDraw> {
  // However long the history is, no draw is left out, repeated or misread.
  spec saved = db.drawings.entries()
  claim result.size == saved.size
  claim every i in 0..saved.size { is_read_from(result[i], db, saved[i].0, saved[i].1) }

  db.drawings.all().to_list().map(((date, drawing)) => past_draw(db, date, drawing))
}

pub fn past_draw(db: State, date: Date, drawing: Drawing) -> PastDraw {
  claim is_read_from(result, db, date, drawing)

  draw = db.draws.get(date) else panic("a draw that has been made isn't removed")
  passes = db.give_ups.count_under(date)
  first = passed_over_at_closing(db, date, draw.season, drawing)
  latest = db.give_ups.get((date, passes - 1))
  PastDraw {
    date,
    holiday: draw.holiday,
    order: drawing.steps.map(step => step.entrant.apartment),
    passes,
    first_passed_on: db.give_ups.get((date, 0)).map(give_up => holidays.day_of(give_up.at)),
    received_on: holidays.day_of(latest?.at else drawing.at),
    season: draw.season,
    first,
    passed_over: if passes == 0 { first } else { latest?.passed_over else first },
  }
}

// If nobody asked for the date, that's everyone in its order.
fn passed_over_at_closing(db: State, date: Date, season: Text?, drawing: Drawing) -> Size {
  id = season else return 0
  db.sharings.get(id)?.get(date) else drawing.steps.size
}

// The draws that were made together in this season.
pub fn season_draws(db: State, season: Text?) -> List<PastDraw> {
  id = season else return []
  seasons.dates_of(db, id).filter_map(date => made_on(db, date))
}

pub fn made_on(db: State, date: Date) -> PastDraw? {
  past_draw(db, date, try db.drawings.get(date))
}

spec fn is_read_from(past: PastDraw, db: State, date: Date, drawing: Drawing) -> Bool {
  past.date == date
    and db.draws.row(date)?.holiday == past.holiday
    and past.order == drawing.steps.map(step => step.entrant.apartment)
    and past.passes == db.give_ups.count_in(:under(date))
    and past.first_passed_on == db.give_ups.row((date, 0)).map(it => holidays.day_of(it.at))
    and past.received_on
      == holidays.day_of(db.give_ups.row((date, past.passes - 1))?.at else drawing.at)
    and db.draws.row(date)?.season == past.season
    and past.first == first_position(db, date, drawing)
    and past.passed_over == passed_over(db, date, drawing)
}

// Where in its order a date went at the closing.
spec fn first_position(db: State, date: Date, drawing: Drawing) -> Int {
  season = db.draws.row(date)?.season else return 0
  db.sharings.row(season)?.get(date) else drawing.steps.size
}

// How many apartments the date has gone past, without their giving it up.
pub spec fn passed_over(db: State, date: Date, drawing: Drawing) -> Int {
  passes = db.give_ups.count_in(:under(date))
  if passes > 0 and db.give_ups.row((date, passes - 1)) is some(latest) {
    return latest.passed_over
  }

  first_position(db, date, drawing)
}

// The entrants of an open draw as they stand now, in the order that their tickets are numbered.
pub fn entrants(db: State, history: [PastDraw], date: Date, holiday: Holiday) -> List<Entrant> {
  // Every apartment that entered is an entrant, and no other.
  claim every entrant in result { db.entries.has((date, entrant.apartment)) }
  claim every label: Text {
    if db.entries.has((date, label)) { result.any(it => it.apartment == label) }
  }

  // None is in twice, and each has the weight that its history gives it.
  claim result.all_distinct(it => it.apartment)
  claim every entrant in result {
    entrant == standing.entrant(history, entrant.apartment, holiday, date.year)
  }

  keys = db.entries.all().under(date).keys()
  prove every label: Text {
    if db.entries.has((date, label)) { keys.has((date, label)) }
  }

  prove every key in keys { key.0 == date and db.entries.has(key) }
  in_order = keys.sorted_by(key => labels.sort_key(key.1))
  prove every label: Text {
    if db.entries.has((date, label)) { in_order.has((date, label)) }
  }

  prove every key in in_order { db.entries.has((date, key.1)) }
  in_order.map(key => standing.entrant(history, key.1, holiday, date.year))
}
