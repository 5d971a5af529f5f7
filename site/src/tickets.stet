// Pictures of chances.
import icons { Icon }
import ../../share/lottery { Entrant }
import ../../share/odds { Run }

const most_stubs = 8

// A little ticket for each chance.
pub view Stubs(chances: Int) {
  <span class="stubs" aria-hidden="true">
    for _ in 0..min(chances, most_stubs) { <Icon name={icons.ticket}/> }
    if chances > most_stubs { "+{chances - most_stubs}" }
  </span>
}

// Each apartment's run of tickets, which is wider if it has more. `drawn` is a ticket to point out.
pub view Bowl(remaining: [Entrant], own: Text?, drawn: Int? = none) {
  <ul class="bowl" aria-label="Tickets in the bowl">
    for run in odds.number_tickets(odds.bowl(remaining)) {
      <li
        class.own={own == run.apartment}
        class.drawn={drawn is some(ticket) and run.first <= ticket <= run.last}
        style.width="{3.5 + F64(min(run.last - run.first, 12)) * 1.1}rem"
      >
        <b>{run.apartment}</b>
        <small>" {numbers(run)}"</small>
      </li>
    }
  </ul>
}

fn numbers(run: Run) -> Text {
  if run.first == run.last { "#{run.first}" } else { "#{run.first}–{run.last}" }
}
