// Giving up a date, which passes it to the next apartment in the order. In a season, that's the
// next one with no win. A date that was taken is free again.
import calls
import time { Date }
import server/backend { Tx, User }
import server/store
import ../share/holidays
import ./access
import ./history
import ./logbook
import ./news
import ./standing { PastDraw }
import ./state { GiveUp, State, Taking }
import ./takings

export mutation give_up(_user: User, edit db: State, edit tx: Tx, date: Date, apartment: Text) {
  // One giving up is saved, and State.rules says where that takes the date.
  spec was_taken = takings.has_taken(old db, date, apartment)
  spec may_undo = access.may_undo(old db, old tx.user_id, date, apartment, old tx.now)
  spec passes_before = (old db).give_ups.count_in(:under(date))
  claim if not was_taken {
    succeeds == (may_undo and is_free_to_give_up(old db, date, apartment, old tx.now))
  }

  claim if not was_taken and succeeds { db.give_ups.count_in(:under(date)) == passes_before + 1 }

  // If the apartment had taken the date, nobody has it afterward.
  claim if was_taken and takings.are_sound(old db) {
    succeeds == may_set_free(old db, old tx.user_id, date, apartment, old tx.now)
  }

  claim if was_taken and takings.are_sound(old db) and succeeds {
    every label: Text { not takings.has_date(db, date, label) }
  }

  // If it had won the date or been passed it, that's on record, so it can't take it back.
  claim if not was_taken and succeeds { history.gave_up(db, date, apartment) }

  home = access.own_home(db, tx, apartment)
  drawing = db.drawings.get(date) else fail calls.invalid("That date hasn't been drawn.")
  held = history.made_on(db, date) else panic("it has been drawn")
  if takings.holder(db, held) != apartment {
    fail calls.invalid("{apartment} doesn't have this date, so it can't give it up.")
  }

  if holidays.day_of(tx.now) > deadline(held) {
    fail calls.invalid("It's too late to give up this date.")
  }

  if held.drawn_holder() is none {
    taking = db.takings.get((date, apartment)) else panic("it took the date")
    access.check_may_undo(home, taking.at, tx.now)
    db.takings.put((date, apartment), Taking { ..taking, is_given_up: true })
    return announce(edit db, edit tx, held, apartment)
  }

  entry =
    db.entries.get((date, apartment)) else panic("a draw that has been made keeps its entries")
  access.check_may_undo(home, entry.at, tx.now)
  next = history.next_position(db, held)
  passed_over = next - (held.times_given_up + 1)
  add_next(edit db.give_ups, date, GiveUp { user_id: tx.user_id, at: tx.now, passed_over })

  made = history.past_draw(db, date, drawing)
  prove made.position == next
  announce(edit db, edit tx, made, apartment)
  prove history.held_by(db, date, held.times_given_up) == apartment
  proof history.passing_down_gives_no_second_win(old db, db, date, drawing)
}

fn announce(edit db: State, edit tx: Tx, made: PastDraw, apartment: Str) {
  deed = "gave up {made.holiday.title_on(made.date)} on behalf of {apartment}"
  logbook.record(edit db, edit tx, deed, draw: made.date)
  news.date_given_up(edit db, edit tx, made, apartment)
}

fn add_next(edit give_ups: store.Table<(Date, Int), GiveUp>, date: Date, row: GiveUp) {
  spec turn = (old give_ups).count_in(:under(date))
  claim give_ups.row((date, turn)) == row and give_ups.differs_only_at(old give_ups, (date, turn))
  claim every day: Date {
    give_ups.count_in(:under(day))
      == (old give_ups).count_in(:under(day)) + if day == date { 1 } else { 0 }
  }

  give_ups.insert((date, give_ups.count_under(date)), row)
}

// The apartment has the date, and its deadline hasn't gone by.
spec fn is_free_to_give_up(db: State, date: Date, apartment: Str, now: Moment) -> Bool {
  drawing = db.drawings.row(date) else return false
  latest = db.give_ups.row((date, history.times_given_up(db, date) - 1))
  received_on = holidays.day_of(latest?.at else drawing.at)
  came_late = time.days_between(received_on, date) <= 1
  history.drawn_holder(db, date) == apartment
    and (holidays.day_of(now) < date or (holidays.day_of(now) == date and came_late))
}

// The apartment took the date, and the user has lived there since then, or for a week.
spec fn may_set_free(db: State, user_id: Str, date: Date, apartment: Text, now: Moment) -> Bool {
  home = db.homes.row(user_id) else return false
  taking = db.takings.row((date, apartment)) else return false
  home.apartment == apartment
    and not taking.is_given_up
    and holidays.day_of(now) <= date
    and (home.since <= taking.at or home.since + 168h <= now)
}

// The last day on which the apartment that has the date can give it up.
pub fn deadline(made: PastDraw) -> Date {
  if made.drawn_holder() is none { return made.date }  // It was taken, so there's no win to disown.
  last_day(made.date, made.received_on)
}

// That's the holiday's eve, or an apartment could hold its party and then disown the win. One that
// only got the date on the eve or later has another day, so that it isn't stuck with a win.
fn last_day(date: Date, received_on: Date) -> Date {
  eve = date.plus_days(-1) else panic("no holiday is on the calendar's first day")
  if received_on < eve { eve } else { date }
}
