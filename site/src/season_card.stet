// A season, as the first screen shows it.
import icons { Icon }
import locale
import ../../src/draws { Summary }
import ./season_dates { SeasonDates }
import ./wish_list { WishList }
import ./wording

pub view SeasonCard(season: Text, dates: List<Summary>) {
  <li class="card season-card">
    <div class="heading">
      <span class="medallion"><Icon name={icons.calendar_heart}/></span>
      <div>
        <h3><a href="/seasons/{season}">{wording.season_title(dates)}</a></h3>
        <p>"Drawn together, with one win for each apartment at most."</p>
      </div>
    </div>
    <div class="facts">
      <SeasonDates dates={dates}/>
      if dates.first_where(it => it.stage is :open) is some(open) {
        <WishList season={season} dates={dates}/>
        if open.notice.planned_for is some(day) {
          <p class="muted">"The draw is planned for {locale.date(day, :month_and_day)}."</p>
        }
      }
    </div>
  </li>
}
