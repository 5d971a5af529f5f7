// Making a draw, or all of a season's.
import calls
import time { Date }
import server/backend { Staff, Tx }
import server/private_rows
import ../share/holidays
import ../share/lottery { Entrant }
import ./history
import ./logbook
import ./news
import ./seasons
import ./standing { PastDraw }
import ./state { Drawing, State }

// Closing and drawing are one change, so nobody can see the order and then keep entries open.
export mutation close(_: Staff, edit db: State, edit tx: Tx, date: Date) {
  spec has_entries = any label: Text { (old db).entries.row((date, label)) is not none }
  spec is_early =
    (old db).draws.row(date)?.notice.planned_for is some(day) and holidays.day_of(old tx.now) < day
  spec is_single = (old db).draws.row(date)?.season is none
  claim succeeds
    == ((old db).takes_entries(date, old tx.now) and is_single and has_entries and not is_early)
  claim if succeeds { db.drawings.row(date) is not none }

  // It looks at no other draw's seed, and at none if it refuses.
  claim before private_rows.Private<Text>.read(sealed, _) { (old db).seeds.row(date) == sealed }
  claim if fails { private_rows.Private.read never called }

  draw = db.single_draw(date, tx.now)
  check_not_early(draw.notice.planned_for, tx.now)
  entrants = history.entrants(db, history.past_draws(db), date, draw.holiday)
  if entrants.is_empty() {
    fail calls.invalid("Nobody has entered, so there's nothing to draw.")
  }

  drawing = unseal_and_draw(db, date, entrants, tx.now)
  db.drawings.insert(date, drawing)
  announce(edit db, edit tx, history.past_draw(db, date, drawing))
}

export mutation close_season(_: Staff, edit db: State, edit tx: Tx, season: Text) {
  coming = seasons.open_dates(db, season, tx.now)
  for date in coming {
    check_not_early(db.open_draw(date, tx.now).notice.planned_for, tx.now)
  }

  entered = coming.filter(date => db.entries.count_under(date) > 0)
  if entered.is_empty() {
    fail calls.invalid(
      "Nobody has entered a date that's still to come, so there's nothing to draw."
    )
  }

  // Every order is drawn before any is saved, so no date's result changes another's weights.
  (past, name) = (history.past_draws(db), seasons.name_of(db, season))
  drawings = entered.map(date => {
    holiday = db.draws.get(date)?.holiday else panic("a season's date has a draw")
    (date, unseal_and_draw(db, date, history.entrants(db, past, date, holiday), tx.now))
  })

  for (date, drawing) in drawings { db.drawings.insert(date, drawing) }
  leaving = coming.filter(date => db.entries.count_under(date) == 0)
  for date in leaving {
    _ = db.draws.update(date, draw => { draw.season = none })
  }

  db.sharings.insert(season, seasons.share_out(db, season))
  announce_season(edit db, edit tx, season, name, leaving)
}

fn unseal_and_draw(db: State, date: Date, entrants: List<Entrant>, now: Moment) -> Drawing {
  sealed = db.seeds.get(date) else panic("every draw is opened with a seed")
  seed = sealed.read(private_rows.read_as(state.seed_owner)) else panic("the draw owns its seed")
  Drawing { entrants, seed, steps: lottery.draw(entrants, seed), at: now }
}

fn check_not_early(planned_for: Date?, now: Moment) {
  if planned_for is some(day) and holidays.day_of(now) < day {
    fail calls.invalid("This draw can't be closed until its planned day, {holidays.in_words(day)}.")
  }
}

fn announce(edit db: State, edit tx: Tx, made: PastDraw) {
  deed =
    "closed entries for {made.holiday.title_on(made.date)}, and {made.order[0]} was drawn first"
  logbook.record(edit db, edit tx, deed, draw: made.date)
  news.draw_made(db, edit tx, made)
}

fn announce_season(edit db: State, edit tx: Tx, season: Text, name: Str, leaving: [Date]) {
  made = history.season_draws(db, season)
  shares = made.map(it => "{it.holder() else "nobody"} has {it.holiday.title_on(it.date)}")
  left = seasons.titles(db, leaving).map(title => "{title} stays open as a single draw")
  deed = "closed entries for {name}: {(shares + left).join(", ")}"
  logbook.record(edit db, edit tx, deed, season: seasons.dates_of(db, season) + leaving)
  news.season_drawn(db, edit tx, season, name, made)
}
