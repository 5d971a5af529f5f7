// Making a draw, or all of a season's.
import calls
import time { Date }
import server/backend { Staff, Tx }
import server/private_rows
import ../share/holidays
import ../share/lottery { Entrant }
import ./history
import ./logbook
import ./news
import ./seasons
import ./standing { PastDraw }
import ./state { Draw, Drawing, State }

// Closing and drawing are one change, so nobody can see the order and then keep entries open.
export mutation close(_: Staff, edit db: State, edit tx: Tx, date: Date) {
  spec has_entries = any label: Text { (old db).entries.row((date, label)) is not none }
  spec is_early = is_before_the_plan(old db, date, old tx.now)
  spec is_single = (old db).draws.row(date)?.season is none
  claim succeeds
    == ((old db).takes_entries(date, old tx.now) and is_single and has_entries and not is_early)
  claim if succeeds { db.drawings.row(date) is not none }

  // It looks at no other draw's seed, and at none if it refuses.
  claim before private_rows.Private<Text>.read(sealed, _) { (old db).seeds.row(date) == sealed }
  claim if fails { private_rows.Private.read never called }

  draw = db.single_draw(date, tx.now)
  check_not_early(draw.notice.planned_for, tx.now)
  entrants = history.entrants(db, history.past_draws(db), date)
  if entrants.is_empty() {
    fail calls.invalid("Nobody has entered, so there's nothing to draw.")
  }

  drawing = unseal_and_draw(db, date, entrants, tx.now)
  db.drawings.insert(date, drawing)
  announce(edit db, edit tx, history.past_draw(db, date, drawing))
}

export mutation close_season(_: Staff, edit db: State, edit tx: Tx, season: Text) {
  spec has_entries = any date: Date {
    seasons.is_coming(old db, season, date, old tx.now)
      and (old db).entries.count_in(:under(date)) > 0
  }

  spec is_early = any date: Date {
    seasons.is_coming(old db, season, date, old tx.now)
      and is_before_the_plan(old db, date, old tx.now)
  }

  claim succeeds
    == (seasons.takes_entries(old db, season, old tx.now) and has_entries and not is_early)
  claim if succeeds { db.sharings.row(season) is not none }

  // It looks at no seed if it refuses, and otherwise only at those of the dates that it draws.
  claim if fails { private_rows.Private.read never called }
  claim before private_rows.Private<Text>.read(sealed, _) {
    any date: Date {
      (old db).seeds.row(date) == sealed
        and seasons.is_coming(old db, season, date, old tx.now)
        and (old db).entries.count_in(:under(date)) > 0
    }
  }

  coming = seasons.open_dates(db, season, tx.now)
  check_none_is_early(db, coming, tx.now)
  entered = coming.filter(date => db.entries.count_under(date) > 0)
  if entered.is_empty() {
    fail calls.invalid(
      "Nobody has entered a date that's still to come, so there's nothing to draw."
    )
  }

  // The first claim needs this, for `has_entries`.
  prove coming.has(entered[0]) and db.entries.count_under(entered[0]) > 0

  name = seasons.name_of(db, season)  // It's named for the dates that it has before any leave.
  draw_together(edit db, entered, tx.now)
  leaving = coming.filter(date => db.entries.count_under(date) == 0)
  leave_season(edit db, leaving)

  // rules.seasons_are_drawn_together needs these: one date is drawn, and so is each that stays.
  spec dates = seasons.dates_of(old db, season)
  prove dates.has(entered[0]) and db.drawings.has(entered[0])
  prove every date in dates {
    date < holidays.day_of(tx.now)
      or db.drawings.has(date)
      or (db.draws.row(date)?.season is none and db.entries.count_under(date) == 0)
  }

  db.sharings.insert(season, seasons.share_out(db, season))
  announce_season(edit db, edit tx, season, name, leaving)
}

fn check_none_is_early(db: State, dates: [Date], now: Moment) {
  for done, date in dates {
    invariant every checked in dates[..done] { not is_before_the_plan(db, checked, now) }

    check_not_early(db.open_draw(date, now).notice.planned_for, now)
  }
}

// Every order is drawn before any is saved, so no date's result changes another's weights.
fn draw_together(edit db: State, dates: [Date], now: Moment) {
  claim every date in dates { db.drawings.has(date) }

  past = history.past_draws(db)
  drawings = dates.map(date => {
    (date, unseal_and_draw(db, date, history.entrants(db, past, date), now))
  })

  for done, (date, drawing) in drawings {
    invariant every day: Date {
      db.drawings.row(day) == (old db).drawings.row(day)
        or (dates.has(day) and any i in 0..done {
          drawings[i].0 == day and db.drawings.row(day) == drawings[i].1
        })
    }

    invariant every day in dates[..done] { db.drawings.has(day) }

    db.drawings.insert(date, drawing)
  }
}

// These dates stay open as single draws, with their notices and their seeds.
fn leave_season(edit db: State, dates: [Date]) {
  claim every date in dates { db.draws.row(date)?.season is none }

  for done, date in dates {
    invariant every day: Date {
      db.draws.row(day)
        == if dates[..done].has(day) {
          (old db).draws.row(day).map(it => Draw { ..it, season: none })
        } else {
          (old db).draws.row(day)
        }
    }

    _ = db.draws.update(date, draw => { draw.season = none })
  }
}

fn unseal_and_draw(db: State, date: Date, entrants: List<Entrant>, now: Moment) -> Drawing {
  sealed = db.seeds.get(date) else panic("every draw is opened with a seed")
  seed = sealed.read(private_rows.read_as(state.seed_owner)) else panic("the draw owns its seed")
  Drawing { entrants, seed, steps: lottery.draw(entrants, seed), at: now }
}

spec fn is_before_the_plan(db: State, date: Date, now: Moment) -> Bool {
  db.draws.row(date)?.notice.planned_for is some(day) and holidays.day_of(now) < day
}

fn check_not_early(planned_for: Date?, now: Moment) {
  if planned_for is some(day) and holidays.day_of(now) < day {
    fail calls.invalid("This draw can't be closed until its planned day, {holidays.in_words(day)}.")
  }
}

fn announce(edit db: State, edit tx: Tx, made: PastDraw) {
  deed =
    "closed entries for {made.holiday.title_on(made.date)}, and {made.order[0]} was drawn first"
  logbook.record(edit db, edit tx, deed, draw: made.date)
  news.draw_made(edit db, edit tx, made)
}

fn announce_season(edit db: State, edit tx: Tx, season: Text, name: Str, leaving: [Date]) {
  made = history.season_draws(db, season)
  shares = made.map(it => "{it.drawn_holder() else "nobody"} has {it.holiday.title_on(it.date)}")
  left = seasons.titles(db, leaving).map(title => "{title} stays open as a single draw")
  deed = "closed entries for {name}: {(shares + left).join(", ")}"
  logbook.record(edit db, edit tx, deed, season: seasons.dates_of(db, season) + leaving)
  news.season_drawn(edit db, edit tx, season, name, made)
}
