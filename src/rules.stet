// The tests behind `State.rules`. Each compares the State before a change with the State after it,
// and looks only at the rows that changed. rules.tests breaks each on purpose. Some look like the
// code that they check, and are kept apart so that one slip can't change both.
import time { Date }
import server/saved_state { Tx }
import ../share/holidays
import ../share/lottery { Entrant }
import ./history
import ./names
import ./roles
import ./seasons
import ./standing
import ./state { Drawing, State, Taking }

// ## 1. Results are final

pub fn entered_draws_stay(before: State, after: State) -> Bool {
  after.draws.all_changes(before.draws, (date, _, draw) => {
    draw is not none or after.entries.count_under(date) == 0
  })
}

pub fn made_draws_are_closed(before: State, after: State) -> Bool {
  after.entries.all_changes(before.entries, (key, _, _) => not after.drawings.has(key.0))
    and after.draws.all_changes(
      before.draws,
      (date, was, _) => was is none or not after.drawings.has(date),
    )
}

// A draw's key is its date, so this leaves room for one draw of each holiday in each year.
pub fn draws_are_on_holidays(before: State, after: State) -> Bool {
  after.draws.all_changes(before.draws, (date, old_draw, new_draw) => {
    draw = new_draw else return true
    old_draw?.holiday == draw.holiday or draw.holiday.date_in(date.year) == date
  })
}

// ## 2. Who may act

pub fn names_are_own(before: State, after: State, tx: Tx) -> Bool {
  roles.is_manager(tx.role) or after.names.all_changes(before.names, (id, _, _) => id == tx.user_id)
}

pub fn only_managers_manage(before: State, after: State, tx: Tx) -> Bool {
  if roles.is_manager(tx.role) { return true }
  after.apartments.all_changes(before.apartments, (_, _, _) => false)
    and after.homes.all_changes(before.homes, (_, _, _) => false)
    and after.draws.all_changes(before.draws, (_, _, _) => false)
    and after.drawings.all_changes(before.drawings, (_, _, _) => false)
}

pub fn entries_are_own(before: State, after: State, tx: Tx) -> Bool {
  own_apartment = before.homes.get(tx.user_id)?.apartment
  after.entries.all_changes(before.entries, (key, _, _) => own_apartment == key.1)
}

pub fn holders_give_up(before: State, after: State, tx: Tx) -> Bool {
  own_apartment = before.homes.get(tx.user_id)?.apartment
  after.give_ups.all_changes(before.give_ups, (key, _, _) => {
    (date, turn) = key
    holder = history.made_on(before, date)?.drawn_holder() else return false
    turn == before.give_ups.count_under(date) and own_apartment == holder
  })
}

pub fn takings_are_own_and_in_time(before: State, after: State, tx: Tx) -> Bool {
  own_apartment = before.homes.get(tx.user_id)?.apartment
  after.takings.all_changes(before.takings, (key, _, _) => {
    own_apartment == key.1 and holidays.day_of(tx.now) <= key.0
  })
}

// ## 3. The week's wait

// Two other rules say that whoever takes away an entry or a date lives in its apartment.
pub fn new_residents_wait(before: State, after: State, tx: Tx) -> Bool {
  after.entries.all_changes(before.entries, (key, was, _) => {
    was is none or is_settled_in(before, tx, key.0)
  })
    and after.give_ups.all_changes(before.give_ups, (key, _, _) => is_settled_in(before, tx, key.0))
}

// A season's entries are shared out together, so a new one or a new rank changes what the others
// are worth. One whose date has gone by is no longer a wish.
pub fn new_residents_leave_wishes_alone(before: State, after: State, tx: Tx) -> Bool {
  after.entries.all_changes(before.entries, (key, _, entry) => {
    season = before.draws.get(key.0)?.season else return true
    entry is none or seasons.dates_of(before, season).all(date => {
      is_wish = holidays.day_of(tx.now) <= date and before.entries.has((date, key.1))
      not is_wish or is_settled_in(before, tx, date)
    })
  })
}

// Whether the user has lived in their apartment since it was entered in this draw, or for a week.
fn is_settled_in(before: State, tx: Tx, date: Date) -> Bool {
  home = before.homes.get(tx.user_id) else return false
  entry = before.entries.get((date, home.apartment)) else return false
  home.since <= entry.at or home.since + 168h <= tx.now
}

pub fn new_residents_wait_after_a_taking(before: State, after: State, tx: Tx) -> Bool {
  after.takings.all_old_rows(before.takings, taking => {
    if taking.is_given_up { return true }  // Taking it again has no wait.
    home = before.homes.get(tx.user_id) else return false
    home.since <= taking.at or home.since + 168h <= tx.now
  })
}

// The week's wait goes by these times. An entry keeps its own when it's given another rank.
pub fn moves_and_entries_are_dated(before: State, after: State, tx: Tx) -> Bool {
  after.homes.all_changes(before.homes, (_, _, home) => home is none or home?.since == tx.now)
    and after.entries.all_changes(before.entries, (_, was, new_entry) => {
      entry = new_entry else return true
      entry.at == (was?.at else tx.now)
    })
}

// Otherwise a manager could make a rival wait a week, by assigning them to where they already live.
pub fn stays_are_unbroken(before: State, after: State) -> Bool {
  after.homes.all_changes(before.homes, (_, old_home, new_home) => {
    (some(was), some(home)) = (old_home, new_home) else return true
    home.apartment != was.apartment or home.since == was.since
  })
}

// The wait goes by its time, and the apartment's record by its row.
pub fn takings_are_kept(before: State, after: State, tx: Tx) -> Bool {
  after.takings.all_changes(before.takings, (_, old_taking, new_taking) => {
    if old_taking is some(was) and not was.is_given_up {
      return new_taking == Taking { ..was, is_given_up: true }
    }

    new_taking == Taking { at: tx.now }
  })
}

// ## 4. The luck is sealed

pub fn seals_are_kept(before: State, after: State) -> Bool {
  after.draws.all_changes(before.draws, (_, old_draw, new_draw) => {
    (some(was), some(draw)) = (old_draw, new_draw) else return true
    draw.holiday == was.holiday and draw.fingerprint == was.fingerprint
  })
}

pub fn seeds_are_fixed(before: State, after: State) -> Bool {
  after.seeds.all_changes(before.seeds, (date, _, _) => {
    before.draws.has(date) != after.draws.has(date)
  })
}

pub fn seeds_were_sealed(before: State, after: State) -> Bool {
  after.drawings.all_changes(before.drawings, (date, _, new_drawing) => {
    drawing = new_drawing else return true
    before.draws.get(date)?.fingerprint == lottery.fingerprint(drawing.seed)
  })
}

// A seed can be copied without being read, and a made draw's is public. A copy would have the same
// fingerprint.
pub fn new_seeds_are_unshared(before: State, after: State) -> Bool {
  after.draws.all_new_values(
    before.draws,
    draw => draw.fingerprint,
    fingerprint => {
      after.draws.all().values().count(draw => draw.fingerprint == fingerprint) == 1
    },
  )
}

// ## 5. The order

pub fn drawings_are_fair(before: State, after: State) -> Bool {
  after.drawings.all_changes(before.drawings, (date, _, new_drawing) => {
    drawing = new_drawing else return true
    is_fair(before, date, drawing)
  })
}

fn is_fair(before: State, date: Date, drawing: Drawing) -> Bool {
  // No apartment that entered is left out or placed twice, and no other gets in.
  spec order = drawing.steps.map(step => step.entrant)
  claim if result { order.all_distinct(it => it.apartment) }
  claim if result {
    every label: Text {
      order.any(it => it.apartment == label) == before.entries.has((date, label))
    }
  }

  before.draws.has(date)
    and drawing.entrants == history.entrants(before, history.past_draws(before), date)
    and drawing.steps == lottery.draw(drawing.entrants, drawing.seed)
}

pub fn draws_open_in_turn(before: State, after: State, tx: Tx) -> Bool {
  today = holidays.day_of(tx.now)
  after.draws.all_changes(before.draws, (date, old_draw, new_draw) => {
    if old_draw is not none or new_draw is none { return true }
    today <= date and last_year_is_over(date, today)
  })
}

fn last_year_is_over(date: Date, today: Date) -> Bool {
  claim result == holidays.is_in_turn(date, today)

  holidays.last_years_dates(date).all(last => last < today)
}

// ## 6. Notice

pub fn closings_wait_for_the_plan(before: State, after: State, tx: Tx) -> Bool {
  after.drawings.all_changes(before.drawings, (date, _, _) => {
    planned_day = before.draws.get(date)?.notice.planned_for else return true
    planned_day <= holidays.day_of(tx.now)
  })
}

// Whenever a draw could be closed sooner than residents have been told, they get three whole days.
// Only a draw from an earlier release has no planned day, and that could be closed at any time.
pub fn residents_get_notice(before: State, after: State, tx: Tx) -> Bool {
  after.draws.all_changes(before.draws, (_, old_draw, new_draw) => {
    draw = new_draw else return true
    if old_draw is some(was) and was.notice.planned_for is none { return true }
    day = draw.notice.planned_for else return false
    whole_days_between = time.days_between(holidays.day_of(tx.now), day) - 1
    whole_days_between >= 3 or (old_draw?.notice.planned_for is some(told) and told <= day)
  })
}

pub fn plans_are_in_range(before: State, after: State, tx: Tx) -> Bool {
  after.draws.all_changes(before.draws, (date, old_draw, new_draw) => {
    day = new_draw?.notice.planned_for else return true
    old_draw?.notice.planned_for == day or holidays.day_of(tx.now) <= day <= date
  })
}

// ## 7. Passing down

pub fn dates_pass_down(before: State, after: State) -> Bool {
  after.give_ups.all_changes(before.give_ups, (key, _, _) => {
    was = history.made_on(before, key.0) else return false
    history.made_on(after, key.0)?.position == history.next_position(before, was)
  })
}

// ## 8. Giving up late

// This doesn't call give_ups.deadline, or a slip there would move the rule along with the code.
pub fn give_ups_are_in_time(before: State, after: State, tx: Tx) -> Bool {
  after.give_ups.all_changes(before.give_ups, (key, _, _) => {
    (date, turn) = key
    passed_at = before.give_ups.get((date, turn - 1))?.at
    received_at = passed_at else before.drawings.get(date)?.at else return false
    days_left = time.days_between(holidays.day_of(tx.now), date)
    days_left >= 1
      or (days_left == 0 and time.days_between(holidays.day_of(received_at), date) <= 1)
  })
}

// The deadline for giving up goes by these.
pub fn closings_and_give_ups_are_dated(before: State, after: State, tx: Tx) -> Bool {
  after.drawings.all_new_values(before.drawings, drawing => drawing.at, at => at == tx.now)
    and after.give_ups.all_new_values(before.give_ups, give_up => give_up.at, at => at == tx.now)
}

pub fn late_dates_cost_nothing(before: State, after: State, tx: Tx) -> Bool {
  after.give_ups.all_changes(before.give_ups, (key, _, _) => {
    date = key.0
    if time.days_between(holidays.day_of(tx.now), date) > 1 { return true }
    apartment = history.made_on(after, date)?.drawn_holder() else return true
    was = next_year(before, date, apartment) else return true
    heir = next_year(after, date, apartment) else return false
    heir.losses >= was.losses and (was.won_last_year or not heir.won_last_year)
  })
}

pub fn wins_stand_on_the_holiday(before: State, after: State, tx: Tx) -> Bool {
  after.give_ups.all_changes(before.give_ups, (key, _, _) => {
    date = key.0
    apartment = history.made_on(before, date)?.drawn_holder() else return true
    holidays.day_of(tx.now) < date
      or next_year(after, date, apartment) == next_year(before, date, apartment)
  })
}

// How the apartment would enter the holiday's next draw, from this one alone.
fn next_year(db: State, date: Date, apartment: Str) -> Entrant? {
  made = try history.made_on(db, date)
  standing.entrant([made], apartment, try made.holiday.date_in(date.year + 1))
}

// ## 9. Seasons

// The dates that are still to come all have the changed one's notice, or are all gone with it. One
// that has lapsed can't be edited or removed, so it stays as it was.
pub fn seasons_change_together(before: State, after: State, tx: Tx) -> Bool {
  after.draws.all_changes(before.draws, (_, old_draw, new_draw) => {
    if (old_draw, new_draw) is (some(was), some(draw)) and was.season != draw.season {
      return draw.season is none and was.season is some(left) and is_closing(before, after, left)
    }

    season = new_draw?.season else old_draw?.season else return true
    if old_draw is none and not seasons.dates_of(before, season).is_empty() { return false }
    seasons.dates_of(after, season).all(date => {
      date < holidays.day_of(tx.now) or after.draws.get(date)?.notice == new_draw?.notice
    })
  })
}

fn is_closing(before: State, after: State, season: Text) -> Bool {
  after.sharings.has(season) and not before.sharings.has(season)
}

pub fn seasons_are_drawn_together(before: State, after: State, tx: Tx) -> Bool {
  none_is_alone = after.drawings.all_changes(before.drawings, (date, _, _) => {
    season = before.draws.get(date)?.season else return true
    is_closing(before, after, season)
  })

  none_is_alone and after.sharings.all_changes(before.sharings, (season, _, _) => {
    dates = seasons.dates_of(before, season)
    dates.any(date => after.drawings.has(date)) and dates.all(date => {
      has_left = after.draws.get(date)?.season is none and after.entries.count_under(date) == 0
      date < holidays.day_of(tx.now) or after.drawings.has(date) or has_left
    })
  })
}

pub fn sharings_are_fair(before: State, after: State) -> Bool {
  after.sharings.all_changes(before.sharings, (season, _, shared) => {
    shared == seasons.share_out(after, season)
  })
}

// At the closing, that's a claim of seasons.share_out. After it, only giving up changes a winner.
pub fn nobody_wins_twice(before: State, after: State) -> Bool {
  after.give_ups.all_changes(before.give_ups, (key, _, _) => is_first_win(before, after, key.0))
}

// Whether the date's new winner, if it has one, wins no other in its season.
fn is_first_win(before: State, after: State, date: Date) -> Bool {
  claim result == history.gives_no_second_win(before, after, date)

  season = after.draws.get(date)?.season else return true
  winner = history.winner_on(after, date) else return true
  if history.winner_on(before, date) == winner { return true }
  dates = seasons.dates_of(after, season)
  for done, other in dates {
    invariant every day in dates[..done] { day == date or not history.has_won(after, day, winner) }

    if other != date and history.winner_on(after, other) == winner { return false }
  }

  true
}

// ## 10. Taking a free date

pub fn only_free_dates_are_taken(before: State, after: State) -> Bool {
  after.takings.all_changes(before.takings, (key, was, _) => {
    if was?.is_given_up == false { return true }
    made = history.made_on(before, key.0) else return false
    made.drawn_holder() is none and after.takings.count_by(it => it.kept, key.0) == 1
  })
}

pub fn nobody_takes_a_date_back(before: State, after: State) -> Bool {
  after.takings.all_changes(before.takings, (key, was, _) => {
    made = history.made_on(before, key.0) else return false
    was?.is_given_up == false or not history.has_given_up(before, made, key.1)
  })
}

// Orders, chances and last year's winners are worked out from just these tables.
pub fn takings_leave_the_draws_alone(before: State, after: State) -> Bool {
  if after.takings.all_changes(before.takings, (_, _, _) => false) { return true }
  after.draws.all_changes(before.draws, (_, _, _) => false)
    and after.entries.all_changes(before.entries, (_, _, _) => false)
    and after.drawings.all_changes(before.drawings, (_, _, _) => false)
    and after.sharings.all_changes(before.sharings, (_, _, _) => false)
    and after.give_ups.all_changes(before.give_ups, (_, _, _) => false)
}

// ## 11. The logbook

pub fn new_names_are_logged(before: State, after: State) -> Bool {
  after.names.all_changes(before.names, (id, old_name, new_name) => {
    (some(was), some(name)) = (old_name, new_name) else return true
    is_resident = before.homes.has(id) or after.homes.has(id)
    name == was or not is_resident or adds_line_naming(before, after, was, name)
  })
}

// Someone who renames themselves is the line's author, under their old name.
fn adds_line_naming(before: State, after: State, old_name: Str, new_name: Str) -> Bool {
  not after.logbook.all_changes(before.logbook, (_, _, new_line) => {
    line = new_line else return true
    not ((line.author == old_name or line.deed.contains(old_name)) and line.deed.contains(new_name))
  })
}

// ## Other rules

pub fn lapsed_draws_are_closed(before: State, after: State, tx: Tx) -> Bool {
  after.entries.all_changes(before.entries, (key, _, _) => is_running(before, tx, key.0))
    and after.drawings.all_changes(before.drawings, (date, _, _) => is_running(before, tx, date))
    and after.draws.all_changes(
      before.draws,
      (date, was, _) => was is none or is_running(before, tx, date),
    )
}

fn is_running(before: State, tx: Tx, date: Date) -> Bool {
  before.draws.has(date) and holidays.day_of(tx.now) <= date
}

pub fn used_apartments_stay(before: State, after: State) -> Bool {
  after.apartments.all_changes(before.apartments, (label, _, apartment) => {
    apartment is not none or after.is_unused(label)
  })
}

// UserName can't ask this, since it has to accept every name that an earlier release saved.
pub fn new_names_are_legible(before: State, after: State) -> Bool {
  after.names.all_new_values(before.names, name => name, name => names.is_legible(name))
}
