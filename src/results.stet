// Making a draw.
import calls
import time { Date }
import server/backend { Staff, Tx }
import server/private_rows
import ../share/lottery
import ./history
import ./logbook
import ./state { Drawing, State }

// Closing and drawing are one change, so nobody can see the order and then keep entries open.
export mutation close(_: Staff, edit db: State, edit tx: Tx, date: Date) {
  draw = db.open_draw(date, tx.now)
  entrants = history.entrants(db, history.past_draws(db), date, draw.holiday)
  if entrants.is_empty() {
    fail calls.invalid("Nobody has entered, so there's nothing to draw.")
  }

  sealed = db.seeds.get(date) else panic("every draw is opened with a seed")
  seed = sealed.read(private_rows.read_as(state.seed_owner)) else panic("the draw owns its seed")
  steps = lottery.draw(entrants, seed)
  db.drawings.insert(date, Drawing { entrants, seed, steps, at: tx.now })

  (title, winner) = (draw.holiday.title_on(date), steps[0].entrant.apartment)
  logbook.record(
    edit db,
    edit tx,
    "closed entries for {title}, and {winner} was drawn first",
    draw: date,
  )
}
