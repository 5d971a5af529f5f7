// What an entrant's tickets are worth.
import ./lottery { Entrant, Step }

// The entrants whose tickets are in the bowl, when these have yet to be drawn.
pub fn bowl(remaining: [Entrant]) -> List<Entrant> {
  others = remaining.filter(entrant => not entrant.won_last_year)
  if others.is_empty() { remaining } else { others }
}

// The probability that the apartment is drawn first.
pub fn of_winning(entrants: [Entrant], apartment: Str) -> F64 {
  in_bowl = bowl(entrants)
  entrant = in_bowl.first_where(it => it.apartment == apartment) else return 0.0
  F64(entrant.chances()) / F64(lottery.count_tickets(in_bowl))
}

// Whether another apartment's tickets were in the bowl at this step.
pub fn had_rivals(step: Step) -> Bool { step.ticket_count > step.entrant.chances() }

// An apartment's tickets, which are numbered from `first` to `last`.
pub data Run { key apartment: Text, first: Int, last: Int }

pub fn number_tickets(in_bowl: [Entrant]) -> List<Run> {
  var runs = List<Run>()
  for entrant in in_bowl {
    handed_out = runs.last()?.last else 0
    last = handed_out + entrant.chances()
    runs.push(Run { apartment: entrant.apartment, first: handed_out + 1, last })
  }

  runs
}
