// Taking a date that nobody has. Takings are kept apart from the draws' history, so none of them
// can count as a win or a loss.
import calls
import time { Date }
import server/backend { Tx, User }
import ../share/holidays
import ./access
import ./history
import ./logbook
import ./news
import ./standing { PastDraw }
import ./state { State, Taking }

export mutation take_date(_user: User, edit db: State, edit tx: Tx, date: Date, apartment: Text) {
  _ = access.own_home(db, tx, apartment)
  made = history.made_on(db, date) else fail calls.invalid("That date hasn't been drawn.")
  if holidays.day_of(tx.now) > date { fail calls.invalid("That holiday has gone by.") }
  if holder(db, made) is some(label) {
    fail calls.invalid("Apartment {label} already has this date.")
  }

  // Otherwise a winner could shed its win, and still have the party.
  if history.has_given_up(db, made, apartment) {
    fail calls.invalid("{apartment} gave up this date, so it can't get it back.")
  }

  db.takings.insert((date, apartment), Taking { at: tx.now })
  title = made.holiday.title_on(date)
  logbook.record(edit db, edit tx, "took {title} on behalf of {apartment}", draw: date)
  news.date_taken(db, edit tx, made, apartment)
}

// The apartment that has the date, from its draw or because it took it.
pub fn holder(db: State, made: PastDraw) -> Text? { made.holder() else taker(db, made.date) }

// The apartment that took the date, and hasn't given it up.
pub fn taker(db: State, date: Date) -> Text? {
  db.takings.all_with_key(it => it.kept, date).keys().first()?.1
}
