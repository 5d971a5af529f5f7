// One draw, as the first screen shows it.
import locale
import ../../src/draws { Summary }
import ./decided { Decided }
import ./entry_button { EntryButton, OwnOdds }
import ./holiday_look { Emblem, theme }
import ./wording

pub view DrawCard(draw: Summary) {
  <li class="card draw-card {theme(draw.holiday)}">
    <div class="heading">
      <Emblem holiday={draw.holiday}/>
      <div>
        <h3><a href="/draws/{draw.date}">{wording.title(draw)}</a></h3>
        <p>{wording.when(draw)}</p>
      </div>
    </div>
    if draw.stage is :open {
      <Entering draw={draw}/>
    } else {
      <div class="facts"><Decided draw={draw}/></div>
    }
  </li>
}

view Entering(draw: Summary) {
  <div class="facts">
    <p>{wording.turnout(draw)}</p>
    if draw.own is some(own) { <OwnOdds own={own}/> }
    if draw.notice.planned_for is some(day) {
      <p class="muted">"The draw is planned for {locale.date(day, :month_and_day)}."</p>
    }
  </div>
  if draw.own is some(own) {
    <div class="action"><EntryButton draw={draw} own={own}/></div>
  }
}
