// A season's dates, each with the button that enters it, or with who has it.
import ../../src/draws { Summary }
import ./decided { Decided }
import ./entry_button { EntryButton }
import ./holiday_look { Emblem }
import ./wording

pub view SeasonDates(dates: List<Summary>) {
  <ul class="season-dates">
    for draw in dates {
      <li>
        <Emblem holiday={draw.holiday}/>
        <div>
          <a href="/draws/{draw.date}">{wording.title(draw)}</a>
          <small class="muted">{wording.when(draw)}</small>
          match draw.stage {
            :open => <Entering draw={draw}/>
            :drawn => <Decided draw={draw}/>
            :lapsed => <p class="muted">"It went by without a draw."</p>
          }
        </div>
      </li>
    }
  </ul>
}

view Entering(draw: Summary) {
  <p>{wording.turnout(draw)}</p>
  if draw.own is some(own) {
    if own.prospects?.entrant.won_last_year == true {
      <p class="muted">"{own.apartment} won it last year, so it comes last."</p>
    }
    <EntryButton draw={draw} own={own}/>
  }
}
