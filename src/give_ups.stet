// Giving up a date, which passes it to the next apartment in the order. In a season, that's the
// next one with no win. A date that was taken is free again.
import calls
import time { Date }
import server/backend { Tx, User }
import server/store
import ../share/holidays
import ./access
import ./history
import ./logbook
import ./news
import ./standing { PastDraw }
import ./state { Drawing, GiveUp, Home, State, Taking }
import ./takings

export mutation give_up(_user: User, edit db: State, edit tx: Tx, date: Date, apartment: Text) {
  spec may_undo = access.may_undo(old db, old tx.user_id, date, apartment, old tx.now)
  claim succeeds == (may_undo and is_free_to_give_up(old db, date, apartment, old tx.now))

  // One giving up is saved, and State.rules says where that takes the date.
  spec passes_before = (old db).give_ups.count_in(:under(date))
  claim if succeeds { db.give_ups.count_in(:under(date)) == passes_before + 1 }

  home = access.own_home(db, tx, apartment)
  drawing = db.drawings.get(date) else fail calls.invalid("That date hasn't been drawn.")
  held = history.made_on(db, date) else panic("it has been drawn")
  if takings.holder(db, held) != apartment {
    fail calls.invalid("{apartment} doesn't have this date, so it can't give it up.")
  }

  if holidays.day_of(tx.now) > deadline(db, date, drawing.at) {
    fail calls.invalid("It's too late to give up this date.")
  }

  if held.holder() is none {
    set_free(edit db, tx, home, date)
  } else {
    pass_down(edit db, tx, home, held, drawing)
  }

  made = history.past_draw(db, date, drawing)
  title = made.holiday.title_on(date)
  logbook.record(edit db, edit tx, "gave up {title} on behalf of {apartment}", draw: date)
  news.date_given_up(db, edit tx, made, apartment)
}

fn set_free(edit db: State, tx: Tx, home: Home, date: Date) {
  taking = db.takings.get((date, home.apartment)) else panic("it took the date")
  access.check_may_undo(home, taking.at, tx.now)
  db.takings.put((date, home.apartment), Taking { ..taking, is_given_up: true })
}

fn pass_down(edit db: State, tx: Tx, home: Home, held: PastDraw, drawing: Drawing) {
  entry = db.entries.get((held.date, home.apartment))
    else panic("a draw that has been made keeps its entries")
  access.check_may_undo(home, entry.at, tx.now)
  next = history.next_position(db, held)
  passed_over = next - (held.passes + 1)
  add_next(edit db.give_ups, held.date, GiveUp { user_id: tx.user_id, at: tx.now, passed_over })
  prove history.past_draw(db, held.date, drawing).position() == next
  proof history.passing_down_gives_no_second_win(old db, db, held.date, drawing)
}

fn add_next(edit give_ups: store.Table<(Date, Int), GiveUp>, date: Date, row: GiveUp) {
  claim every day: Date {
    give_ups.count_in(:under(day))
      == (old give_ups).count_in(:under(day)) + if day == date { 1 } else { 0 }
  }

  give_ups.insert((date, give_ups.count_under(date)), row)
}

// The apartment has the date, and its deadline hasn't gone by.
spec fn is_free_to_give_up(db: State, date: Date, apartment: Str, now: Moment) -> Bool {
  drawing = db.drawings.row(date) else return false
  passes = db.give_ups.count_in(:under(date))
  received_on = holidays.day_of(db.give_ups.row((date, passes - 1))?.at else drawing.at)
  came_late = time.days_between(received_on, date) <= 1
  drawing.steps.get(passes + history.passed_over(db, date, drawing))?.entrant.apartment == apartment
    and (holidays.day_of(now) < date or (holidays.day_of(now) == date and came_late))
}

// The last day on which the apartment that has the date can give it up.
pub fn deadline(db: State, date: Date, drawn_at: Moment) -> Date {
  if takings.taker(db, date) is not none { return date }  // There's no win to disown.
  latest = db.give_ups.get((date, db.give_ups.count_under(date) - 1))
  last_day(date, holidays.day_of(latest?.at else drawn_at))
}

// That's the holiday's eve, or an apartment could hold its party and then disown the win. One that
// only got the date on the eve or later has another day, so that it isn't stuck with a win.
fn last_day(date: Date, received_on: Date) -> Date {
  eve = date.plus_days(-1) else panic("no holiday is on the calendar's first day")
  if received_on < eve { eve } else { date }
}
