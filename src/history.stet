// Reads the saved draws as PastDraws. standing.stet explains those, with an example of where a date
// stands in its order. The code comes first here, and then the specs and lemmas for its claims.
import time { Date }
import ../share/holidays
import ../share/labels
import ../share/lottery { Entrant }
import ./seasons
import ./standing { PastDraw }
import ./state { Drawing, GiveUp, State }

// ## Reading the draws that have been made

// Every draw that has been made, in the order of their holidays.
pub fn past_draws(db: State) -> List<PastDraw> {
  // However long the history is, no draw is left out, repeated or misread.
  spec saved = db.drawings.entries()
  claim result.size == saved.size
  claim every i in 0..saved.size { is_read_from(result[i], db, saved[i].0, saved[i].1) }

  db.drawings.all().to_list().map(((date, drawing)) => past_draw(db, date, drawing))
}

// The draws that were made together in this season.
pub fn season_draws(db: State, season: Text?) -> List<PastDraw> {
  claim every past in result { past.season == season }
  claim every label: Text {
    (any past in result { standing.has_won(past, label) }) == has_win(db, season, label)
  }

  id = season else return []
  var made = List<PastDraw>()
  dates = seasons.dates_of(db, id)
  for done, date in dates {
    invariant every past in made { past.season == season }
    invariant every label: Text {
      (any past in made { standing.has_won(past, label) })
        == any day in dates[..done] { has_won(db, day, label) }
    }

    found = made_on(db, date)
    proof wins_are_read_right(db, date, found)
    if found is some(past) { made.push(past) }
  }

  made
}

pub fn made_on(db: State, date: Date) -> PastDraw? {
  past_draw(db, date, try db.drawings.get(date))
}

pub fn past_draw(db: State, date: Date, drawing: Drawing) -> PastDraw {
  claim is_read_from(result, db, date, drawing)

  draw = db.draws.get(date) else panic("a draw that has been made isn't removed")
  times_given_up = db.give_ups.count_under(date)
  first = read_first_position(db, date, draw.season, drawing)
  latest = if times_given_up == 0 { none } else { db.give_ups.get((date, times_given_up - 1)) }
  PastDraw {
    date,
    holiday: draw.holiday,
    season: draw.season,
    order: drawing.steps.map(step => step.entrant.apartment),
    first_position: first,
    position: times_given_up + (latest?.passed_over else first),
    times_given_up,
    first_given_up_on: db.give_ups.get((date, 0)).map(give_up => holidays.day_of(give_up.at)),
    received_on: holidays.day_of(latest?.at else drawing.at),
  }
}

// If nobody asked for the date, that's past the end of its order.
fn read_first_position(db: State, date: Date, season: Text?, drawing: Drawing) -> Size {
  id = season else return 0
  db.sharings.get(id)?.get(date) else drawing.steps.size
}

// ## Questions about one of them

pub fn winner_on(db: State, date: Date) -> Text? {
  claim every apartment: Text { (result == apartment) == has_won(db, date, apartment) }

  made = made_on(db, date)
  proof wins_are_read_right(db, date, made)
  made?.winner()
}

// Where in its order the date would go if it were given up now.
pub fn next_position(db: State, made: PastDraw) -> Int {
  // It only moves down, past the apartments that have a win in its season and no others.
  claim result > made.position
  claim every position in made.position + 1..result {
    made.order.get(position) is some(apartment) and has_win(db, made.season, apartment)
  }

  claim if made.order.get(result) is some(apartment) { not has_win(db, made.season, apartment) }

  standing.next_position(season_draws(db, made.season), made)
}

// Whether the apartment won this date or was passed it, and gave it up.
pub fn has_given_up(db: State, made: PastDraw, apartment: Text) -> Bool {
  claim if is_read(made, db) { result == gave_up(db, made.date, apartment) }

  for times in 0..made.times_given_up {
    invariant if is_read(made, db) {
      every earlier in 0..times { held_by(db, made.date, earlier) != apartment }
    }

    if holder_after(db, made, times) == apartment { return true }
  }

  false
}

// The apartment that had the date when it had been given up this many times.
fn holder_after(db: State, made: PastDraw, times: Int) -> Text? {
  claim if is_read(made, db) and 0 <= times { result == held_by(db, made.date, times) }

  latest = if times == 0 { none } else { db.give_ups.get((made.date, times - 1)) }
  made.order.get(times + (latest?.passed_over else made.first_position))
}

// ## Reading an open draw

// The entrants of an open draw as they stand now, in the order that their tickets are numbered.
pub fn entrants(db: State, history: [PastDraw], date: Date) -> List<Entrant> {
  // Every apartment that entered is an entrant, and no other.
  claim every entrant in result { db.entries.has((date, entrant.apartment)) }
  claim every label: Text {
    if db.entries.has((date, label)) { result.any(it => it.apartment == label) }
  }

  // None is in twice, and each has the weight that its history gives it.
  claim result.all_distinct(it => it.apartment)
  claim every entrant in result {
    entrant == standing.entrant(history, entrant.apartment, date)
  }

  keys = db.entries.all().under(date).keys()
  prove every label: Text {
    if db.entries.has((date, label)) { keys.has((date, label)) }
  }

  prove every key in keys { key.0 == date and db.entries.has(key) }
  in_order = keys.sorted_by(key => labels.sort_key(key.1))
  prove every label: Text {
    if db.entries.has((date, label)) { in_order.has((date, label)) }
  }

  prove every key in in_order { db.entries.has((date, key.1)) }
  in_order.map(key => standing.entrant(history, key.1, date))
}

// ## Specs: where a date stands

// These go by the saved rows alone. They don't call the code above, so that a slip in it can't
// change them too.

// Where in its order a date went at the closing.
spec fn first_position(db: State, date: Date, drawing: Drawing) -> Int {
  season = db.draws.row(date)?.season else return 0
  db.sharings.row(season)?.get(date) else drawing.steps.size
}

pub spec fn times_given_up(db: State, date: Date) -> Int { db.give_ups.count_in(:under(date)) }

// Where the date was once it had been given up this many times. Each apartment above that had
// either given it up or been passed over.
spec fn position_after(db: State, date: Date, drawing: Drawing, times: Int) -> Int {
  times + (give_up_number(db, date, times)?.passed_over else first_position(db, date, drawing))
}

// They count from 1.
spec fn give_up_number(db: State, date: Date, number: Int) -> GiveUp? {
  if 0 < number <= Int.max_value() { db.give_ups.row((date, number - 1)) } else { none }
}

// The apartment that had the date when it had been given up this many times.
pub spec fn held_by(db: State, date: Date, times: Int) -> Text? {
  drawing = try db.drawings.row(date)
  drawing.steps.get(position_after(db, date, drawing, times))?.entrant.apartment
}

// The apartment that the order gives the date to now.
pub spec fn drawn_holder(db: State, date: Date) -> Text? {
  held_by(db, date, times_given_up(db, date))
}

// The day on which the date got to where it is now.
pub spec fn received_on(db: State, date: Date, drawing: Drawing) -> Date {
  holidays.day_of(give_up_number(db, date, times_given_up(db, date))?.at else drawing.at)
}

// Whether the apartment won this date or was passed it, and gave it up.
pub spec fn gave_up(db: State, date: Date, apartment: Text) -> Bool {
  opaque

  any times in 0..times_given_up(db, date) { held_by(db, date, times) == apartment }
}

// The PastDraw says just what the saved rows do.
spec fn is_read_from(past: PastDraw, db: State, date: Date, drawing: Drawing) -> Bool {
  past.date == date
    and db.draws.row(date)?.holiday == past.holiday
    and db.draws.row(date)?.season == past.season
    and past.order == drawing.steps.map(step => step.entrant.apartment)
    and past.first_position == first_position(db, date, drawing)
    and past.position == position_after(db, date, drawing, past.times_given_up)
    and past.times_given_up == times_given_up(db, date)
    and past.first_given_up_on == db.give_ups.row((date, 0)).map(it => holidays.day_of(it.at))
    and past.received_on == received_on(db, date, drawing)
}

pub spec fn is_read(past: PastDraw, db: State) -> Bool {
  db.drawings.row(past.date) is some(drawing) and is_read_from(past, db, past.date, drawing)
}

// ## Specs: who has a win

// Whether the saved rows give the apartment this date's win.
pub spec fn has_won(db: State, date: Date, apartment: Str) -> Bool {
  opaque

  drawing = db.drawings.row(date) else return false
  if times_given_up(db, date) == 0
      or (db.give_ups.row((date, 0)) is some(first) and holidays.day_of(first.at) >= date) {
    return held_by(db, date, 0) == apartment
  }

  drawn_holder(db, date) == apartment
    and time.days_between(received_on(db, date, drawing), date) >= 2
}

// A single draw has no season, so no win counts against it.
spec fn has_win(db: State, season: Text?, apartment: Str) -> Bool {
  season is not none and any date: Date {
    db.draws.row(date)?.season == season and has_won(db, date, apartment)
  }
}

// An apartment that comes to win this date has no other win in its season.
pub spec fn gives_no_second_win(before: State, after: State, date: Date) -> Bool {
  season = after.draws.row(date)?.season else return true
  every label: Text {
    every other: Date {
      if has_won(after, date, label) and not has_won(before, date, label) and other != date {
        after.draws.row(other)?.season != season or not has_won(after, other, label)
      }
    }
  }
}

// ## Lemmas

// A PastDraw has the same winner as the rows that it was read from.
proof fn wins_are_read_right(db: State, date: Date, made: PastDraw?) {
  require if db.drawings.row(date) is some(drawing) {
    made is some(past) and is_read_from(past, db, date, drawing)
  } else {
    made is none
  }

  claim every label: Text {
    (made is some(past) and standing.has_won(past, label)) == has_won(db, date, label)
  }
}

// `after` is `before` with one more giving up of this date, which passes it to an apartment with no
// win.
pub proof fn passing_down_gives_no_second_win(before: State, after: State, date: Date) {
  spec times = times_given_up(before, date)

  require identical(after.draws, before.draws) and identical(after.sharings, before.sharings)
  require identical(after.drawings, before.drawings)
  require every key: (Date, Int) {
    (key.0 == date and key.1 == times) or after.give_ups.row(key) == before.give_ups.row(key)
  }

  require every day: Date {
    times_given_up(after, day) == times_given_up(before, day) + if day == date { 1 } else { 0 }
  }

  spec heir = drawn_holder(after, date)

  require if heir is some(label) { not has_win(before, before.draws.row(date)?.season, label) }

  claim gives_no_second_win(before, after, date)

  prove every day: Date {
    every label: Text {
      if has_won(after, day, label) {
        has_won(before, day, label) or (day == date and heir == label)
      }
    }
  }
}
