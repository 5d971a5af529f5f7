// One draw, as the first screen shows it.
import locale
import ../../src/draws { Summary }
import ./holiday_look { Emblem, theme }
import ./wording

pub view DrawCard(draw: Summary) {
  <li class="card draw-card {theme(draw.holiday)}">
    <div class="heading">
      <Emblem holiday={draw.holiday}/>
      <div>
        <h3><a href="/draws/{draw.date}">{wording.title(draw)}</a></h3>
        <p>{wording.when(draw)}</p>
      </div>
    </div>
    <div class="facts">
      if draw.notice.planned_for is some(day) {
        <p class="muted">"The draw is planned for {locale.date(day, :month_and_day)}."</p>
      }
    </div>
  </li>
}
