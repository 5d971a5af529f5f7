// Giving up a date. One that the apartment won or was passed goes to the next in its order, or in a
// season to the next with no win. One that it took is free again.
import calls
import time { Date }
import server/backend { Tx, User }
import server/store
import ../share/holidays
import ./access
import ./history
import ./logbook
import ./news
import ./standing { PastDraw }
import ./state { GiveUp, Home, State, Taking }
import ./takings

export mutation give_up(_user: User, edit db: State, edit tx: Tx, date: Date, apartment: Text) {
  claim succeeds == may_give_up(old db, old tx.user_id, date, apartment, old tx.now)
  claim if succeeds { is_given_up(old db, db, date, apartment) }

  home = access.own_home(db, tx, apartment)
  made = history.made_on(db, date) else fail calls.invalid("That date hasn't been drawn.")
  match takings.kept_by(db, date, apartment) {
    some(taking) => set_free(edit db, edit tx, home, made, taking)
    none => pass_down(edit db, edit tx, home, made)
  }
}

fn set_free(edit db: State, edit tx: Tx, home: Home, made: PastDraw, taking: Taking) {
  check_in_time(deadline(db, made, home.apartment), tx.now)
  access.check_may_undo(home, taking.at, tx.now)
  db.takings.put((made.date, home.apartment), Taking { ..taking, is_given_up: true })
  announce(edit db, edit tx, made, home.apartment)
}

fn pass_down(edit db: State, edit tx: Tx, home: Home, made: PastDraw) {
  proved require history.is_read(made, db)
  claim if succeeds { history.gave_up(db, made.date, home.apartment) }
  claim if succeeds { history.gives_no_second_win(old db, db, made.date) }

  (date, apartment) = (made.date, home.apartment)
  if made.drawn_holder() != apartment {
    fail calls.invalid("{apartment} doesn't have this date, so it can't give it up.")
  }

  check_in_time(deadline(db, made, apartment), tx.now)
  entry =
    db.entries.get((date, apartment)) else panic("a draw that has been made keeps its entries")
  access.check_may_undo(home, entry.at, tx.now)
  next = history.next_position(db, made)
  passed_over = next - (made.times_given_up + 1)
  add_next(edit db.give_ups, date, GiveUp { user_id: tx.user_id, at: tx.now, passed_over })
  passed = history.made_on(db, date) else panic("it has been drawn")
  announce(edit db, edit tx, passed, apartment)

  // The two claims above need these.
  prove history.held_by(db, date, made.times_given_up) == apartment
  proof history.passing_down_gives_no_second_win(old db, db, date)
}

// Saves the date's next giving up.
fn add_next(edit give_ups: store.Table<(Date, Int), GiveUp>, date: Date, row: GiveUp) {
  spec turn = (old give_ups).count_in(:under(date))
  claim give_ups.row((date, turn)) == row and give_ups.differs_only_at(old give_ups, (date, turn))
  claim every day: Date {
    give_ups.count_in(:under(day))
      == (old give_ups).count_in(:under(day)) + if day == date { 1 } else { 0 }
  }

  give_ups.insert((date, give_ups.count_under(date)), row)
}

fn announce(edit db: State, edit tx: Tx, made: PastDraw, apartment: Str) {
  deed = "gave up {made.holiday.title_on(made.date)} on behalf of {apartment}"
  logbook.record(edit db, edit tx, deed, draw: made.date)
  news.date_given_up(edit db, edit tx, made, apartment)
}

// ## The deadline

// The last day on which the apartment that has the date can give it up. That's the holiday's eve,
// or it could hold its party and then disown the win. It has another day if it took the date, or
// only got it on the eve or later.
pub fn deadline(db: State, made: PastDraw, holder: Text) -> Date {
  if takings.kept_by(db, made.date, holder) is not none { return made.date }
  eve = made.date.plus_days(-1) else panic("no holiday is on the calendar's first day")
  if made.received_on < eve { eve } else { made.date }
}

fn check_in_time(last_day: Date, now: Moment) {
  if holidays.day_of(now) > last_day { fail calls.invalid("It's too late to give up this date.") }
}

// ## Specs

spec fn may_give_up(db: State, user_id: Str, date: Date, apartment: Text, now: Moment) -> Bool {
  if takings.has_taken(db, date, apartment) {
    return may_set_free(db, user_id, date, apartment, now)
  }

  may_pass_down(db, user_id, date, apartment, now)
}

// The holiday hasn't ended, and the user has lived in the apartment since it took the date, or for
// a week.
spec fn may_set_free(db: State, user_id: Str, date: Date, apartment: Text, now: Moment) -> Bool {
  home = db.homes.row(user_id) else return false
  taking = db.takings.row((date, apartment)) else return false
  db.drawings.row(date) is not none
    and home.apartment == apartment
    and holidays.day_of(now) <= date
    and (home.since <= taking.at or home.since + 168h <= now)
}

// The order gives the apartment the date, its deadline hasn't gone by, and the user needn't wait.
spec fn may_pass_down(db: State, user_id: Str, date: Date, apartment: Text, now: Moment) -> Bool {
  drawing = db.drawings.row(date) else return false
  came_late = time.days_between(history.received_on(db, date, drawing), date) <= 1
  history.drawn_holder(db, date) == apartment
    and (holidays.day_of(now) < date or (holidays.day_of(now) == date and came_late))
    and access.may_undo(db, user_id, date, apartment, now)
}

// Nobody has a date that had been taken. For any other, one giving up is on record, so that the
// apartment can't take it back. State.rules says where that takes the date.
spec fn is_given_up(before: State, after: State, date: Date, apartment: Text) -> Bool {
  if takings.has_taken(before, date, apartment) {
    return not takings.are_sound(before)
      or every label: Text { not takings.has_date(after, date, label) }
  }

  history.times_given_up(after, date) == history.times_given_up(before, date) + 1
    and history.gave_up(after, date, apartment)
}
