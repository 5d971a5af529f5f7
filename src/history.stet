// Reads the saved draws as standing.stet needs them.
import time { Date }
import ../share/holidays { Holiday }
import ../share/labels
import ../share/lottery { Entrant }
import ./standing { PastDraw }
import ./state { Drawing, State }

// Every draw that has been made, in the order of their holidays.
pub fn past_draws(db: State) -> List<PastDraw> {
  db.drawings.all().to_list().map(((date, drawing)) => past_draw(db, date, drawing))
}

pub fn past_draw(db: State, date: Date, drawing: Drawing) -> PastDraw {
  draw = db.draws.get(date) else panic("a draw that has been made isn't removed")
  PastDraw {
    date,
    holiday: draw.holiday,
    order: drawing.steps.map(step => step.entrant.apartment),
    passes: db.give_ups.count_under(date),
  }
}

// The entrants of an open draw as they stand now, in the order that their tickets are numbered.
pub fn entrants(db: State, history: [PastDraw], date: Date, holiday: Holiday) -> List<Entrant> {
  entered = db.entries.all().under(date).keys().map(key => key.1)
  in_order = entered.sorted_by(label => labels.sort_key(label))
  in_order.map(label => standing.entrant(history, label, holiday, date.year))
}
