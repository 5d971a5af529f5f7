// Reads the saved draws as standing.stet needs them.
import time { Date }
import ../share/holidays
import ../share/labels
import ../share/lottery { Entrant }
import ./seasons
import ./standing { PastDraw }
import ./state { Drawing, GiveUp, State }

// Every draw that has been made, in the order of their holidays.
pub fn past_draws(db: State) -> List<PastDraw> {
  // However long the history is, no draw is left out, repeated or misread.
  spec saved = db.drawings.entries()
  claim result.size == saved.size
  claim every i in 0..saved.size { is_read_from(result[i], db, saved[i].0, saved[i].1) }

  db.drawings.all().to_list().map(((date, drawing)) => past_draw(db, date, drawing))
}

pub fn past_draw(db: State, date: Date, drawing: Drawing) -> PastDraw {
  claim is_read_from(result, db, date, drawing)

  draw = db.draws.get(date) else panic("a draw that has been made isn't removed")
  passes = db.give_ups.count_under(date)
  first = passed_over_at_closing(db, date, draw.season, drawing)
  latest = db.give_ups.get((date, passes - 1))
  PastDraw {
    date,
    holiday: draw.holiday,
    order: drawing.steps.map(step => step.entrant.apartment),
    passes,
    first_passed_on: db.give_ups.get((date, 0)).map(give_up => holidays.day_of(give_up.at)),
    received_on: holidays.day_of(latest?.at else drawing.at),
    season: draw.season,
    first,
    passed_over: if passes == 0 { first } else { latest?.passed_over else first },
  }
}

// If nobody asked for the date, that's everyone in its order.
fn passed_over_at_closing(db: State, date: Date, season: Text?, drawing: Drawing) -> Size {
  id = season else return 0
  db.sharings.get(id)?.get(date) else drawing.steps.size
}

// The draws that were made together in this season.
pub fn season_draws(db: State, season: Text?) -> List<PastDraw> {
  claim every past in result { past.season == season }
  claim every label: Text {
    (any past in result { standing.has_won(past, label) }) == has_win(db, season, label)
  }

  id = season else return []
  var made = List<PastDraw>()
  dates = seasons.dates_of(db, id)
  for done, date in dates {
    invariant every past in made { past.season == season }
    invariant every label: Text {
      (any past in made { standing.has_won(past, label) })
        == any day in dates[..done] { has_won(db, day, label) }
    }

    found = made_on(db, date)
    proof wins_are_read_right(db, date, found)
    if found is some(past) { made.push(past) }
  }

  made
}

pub fn made_on(db: State, date: Date) -> PastDraw? {
  past_draw(db, date, try db.drawings.get(date))
}

proof fn wins_are_read_right(db: State, date: Date, made: PastDraw?) {
  require if db.drawings.row(date) is some(drawing) {
    made is some(past) and is_read_from(past, db, date, drawing)
  } else {
    made is none
  }

  claim every label: Text {
    (made is some(past) and standing.has_won(past, label)) == has_won(db, date, label)
  }
}

// Where in its order the date would go if it were given up now.
pub fn next_position(db: State, made: PastDraw) -> Int {
  // It only moves down, past the apartments that have a win in its season and no others.
  claim result > made.position()
  claim every position in made.position() + 1..result {
    made.order.get(position) is some(apartment) and has_win(db, made.season, apartment)
  }

  claim if made.order.get(result) is some(apartment) { not has_win(db, made.season, apartment) }

  standing.next_position(season_draws(db, made.season), made)
}

// Whether the apartment won this date or was passed it, and gave it up.
pub fn has_given_up(db: State, made: PastDraw, apartment: Text) -> Bool {
  claim if is_read(made, db) { result == gave_up(db, made.date, apartment) }

  for turn in 0..made.passes {
    invariant if is_read(made, db) {
      every earlier in 0..turn { held_by(db, made.date, earlier) != apartment }
    }

    if giver(db, made, turn) == apartment { return true }
  }

  false
}

// The apartment that had the date once this many had given it up.
fn giver(db: State, made: PastDraw, turn: Int) -> Text? {
  claim if is_read(made, db) and 0 <= turn { result == held_by(db, made.date, turn) }

  latest = if turn == 0 { none } else { db.give_ups.get((made.date, turn - 1)) }
  made.order.get(turn + (latest?.passed_over else made.first))
}

pub spec fn gave_up(db: State, date: Date, apartment: Text) -> Bool {
  opaque

  any turn in 0..db.give_ups.count_in(:under(date)) { held_by(db, date, turn) == apartment }
}

// The apartment that the order gives the date to now.
pub spec fn drawn_holder(db: State, date: Date) -> Text? {
  held_by(db, date, db.give_ups.count_in(:under(date)))
}

// The one that it gave the date to once this many had given it up.
pub spec fn held_by(db: State, date: Date, passes: Int) -> Text? {
  drawing = try db.drawings.row(date)
  latest = if 0 < passes <= Int.max_value() { db.give_ups.row((date, passes - 1)) } else { none }
  skipped = latest?.passed_over else first_position(db, date, drawing)
  drawing.steps.get(passes + skipped)?.entrant.apartment
}

// A single draw has no season, so no win counts against it.
spec fn has_win(db: State, season: Text?, apartment: Str) -> Bool {
  season is not none and any date: Date {
    db.draws.row(date)?.season == season and has_won(db, date, apartment)
  }
}

// An apartment that comes to win this date has no other win in its season.
pub spec fn gives_no_second_win(before: State, after: State, date: Date) -> Bool {
  season = after.draws.row(date)?.season else return true
  every label: Text {
    every other: Date {
      if has_won(after, date, label) and not has_won(before, date, label) and other != date {
        after.draws.row(other)?.season != season or not has_won(after, other, label)
      }
    }
  }
}

// `after` is `before` with one more giving up of this date, which passes it to an apartment with no
// win.
pub proof fn passing_down_gives_no_second_win(
  before: State,
  after: State,
  date: Date,
  drawing: Drawing,
) {
  spec passes = before.give_ups.count_in(:under(date))

  require identical(after.draws, before.draws) and identical(after.sharings, before.sharings)
  require identical(after.drawings, before.drawings) and before.drawings.row(date) == drawing
  require every key: (Date, Int) {
    (key.0 == date and key.1 == passes) or after.give_ups.row(key) == before.give_ups.row(key)
  }

  require every day: Date {
    after.give_ups.count_in(:under(day))
      == before.give_ups.count_in(:under(day)) + if day == date { 1 } else { 0 }
  }

  spec heir = drawing.steps.get(passes + 1 + passed_over(after, date, drawing))?.entrant.apartment

  require if heir is some(label) { not has_win(before, before.draws.row(date)?.season, label) }

  claim gives_no_second_win(before, after, date)

  prove every day: Date {
    every label: Text {
      if has_won(after, day, label) {
        has_won(before, day, label) or (day == date and heir == label)
      }
    }
  }
}

// Whether the saved rows give the apartment this date's win.
pub spec fn has_won(db: State, date: Date, apartment: Str) -> Bool {
  opaque

  drawing = db.drawings.row(date) else return false
  passes = db.give_ups.count_in(:under(date))
  if passes == 0
      or (db.give_ups.row((date, 0)) is some(first) and holidays.day_of(first.at) >= date) {
    return drawing.steps.get(first_position(db, date, drawing))?.entrant.apartment == apartment
  }

  received_at = latest_give_up(db, date)?.at else drawing.at
  drawing.steps.get(passes + passed_over(db, date, drawing))?.entrant.apartment == apartment
    and time.days_between(holidays.day_of(received_at), date) >= 2
}

pub fn winner_on(db: State, date: Date) -> Text? {
  claim every apartment: Text { (result == apartment) == has_won(db, date, apartment) }

  made = made_on(db, date)
  proof wins_are_read_right(db, date, made)
  made?.winner()
}

spec fn is_read(past: PastDraw, db: State) -> Bool {
  db.drawings.row(past.date) is some(drawing) and is_read_from(past, db, past.date, drawing)
}

spec fn is_read_from(past: PastDraw, db: State, date: Date, drawing: Drawing) -> Bool {
  past.date == date
    and db.draws.row(date)?.holiday == past.holiday
    and past.order == drawing.steps.map(step => step.entrant.apartment)
    and past.passes == db.give_ups.count_in(:under(date))
    and past.first_passed_on == db.give_ups.row((date, 0)).map(it => holidays.day_of(it.at))
    and past.received_on
      == holidays.day_of(db.give_ups.row((date, past.passes - 1))?.at else drawing.at)
    and db.draws.row(date)?.season == past.season
    and past.first == first_position(db, date, drawing)
    and past.passed_over == passed_over(db, date, drawing)
}

// Where in its order a date went at the closing.
spec fn first_position(db: State, date: Date, drawing: Drawing) -> Int {
  season = db.draws.row(date)?.season else return 0
  db.sharings.row(season)?.get(date) else drawing.steps.size
}

// How many apartments the date has gone past, without their giving it up.
pub spec fn passed_over(db: State, date: Date, drawing: Drawing) -> Int {
  latest_give_up(db, date)?.passed_over else first_position(db, date, drawing)
}

spec fn latest_give_up(db: State, date: Date) -> GiveUp? {
  passes = db.give_ups.count_in(:under(date))
  if 0 < passes <= Int.max_value() { db.give_ups.row((date, passes - 1)) } else { none }
}

// The entrants of an open draw as they stand now, in the order that their tickets are numbered.
pub fn entrants(db: State, history: [PastDraw], date: Date) -> List<Entrant> {
  // Every apartment that entered is an entrant, and no other.
  claim every entrant in result { db.entries.has((date, entrant.apartment)) }
  claim every label: Text {
    if db.entries.has((date, label)) { result.any(it => it.apartment == label) }
  }

  // None is in twice, and each has the weight that its history gives it.
  claim result.all_distinct(it => it.apartment)
  claim every entrant in result {
    entrant == standing.entrant(history, entrant.apartment, date)
  }

  keys = db.entries.all().under(date).keys()
  prove every label: Text {
    if db.entries.has((date, label)) { keys.has((date, label)) }
  }

  prove every key in keys { key.0 == date and db.entries.has(key) }
  in_order = keys.sorted_by(key => labels.sort_key(key.1))
  prove every label: Text {
    if db.entries.has((date, label)) { in_order.has((date, label)) }
  }

  prove every key in in_order { db.entries.has((date, key.1)) }
  in_order.map(key => standing.entrant(history, key.1, date))
}
