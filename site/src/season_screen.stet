// One season, from its opening to its result.
import ../../src/account
import ../../src/draws
import ./all_wishes { AllWishes }
import ./audit { SeasonAudit }
import ./holiday_look { Bunting }
import ./layout { Shell }
import ./managing { PlannedDay }
import ./season_buttons { SeasonButtons }
import ./season_dates { SeasonDates }
import ./season_orders { SeasonOrders }
import ./wish_list { WishList }
import ./wording

view SeasonScreen(id: Text) at "/seasons/{id}" in Shell {
  live me = await Server.account.me()
  live season = await Server.draws.season(id)
  live dates = @season.dates.map(it => it.summary)

  <title>{wording.season_title(@dates)}</title>
  <div class="banner">
    <Bunting/>
    <header>
      <hgroup>
        <h1>{wording.season_title(@dates)}</h1>
        <p>"Each date has its own order, and an apartment wins one date at most."</p>
      </hgroup>
    </header>
  </div>

  // A date that has lapsed keeps the note that it had then.
  if @dates.last()?.notice.note is some(note) and not note.is_blank() {
    <p class="note"><b>"From the manager: "</b> {note}</p>
  }
  <div class="card stack">
    <SeasonDates dates={@dates}/>
    if @dates.first_where(it => it.stage is :open) is some(open) {
      <WishList season={id} dates={@dates}/>
      <PlannedDay draw={open}/>
      if @me.is_manager {
        <SeasonButtons season={id} dates={@dates} first_open={open}/>
      }
    }
  </div>
  if @dates.any(it => it.stage is :drawn) {
    <h2>"The orders"</h2>
    <p class="muted">
      "Each apartment asked for its first wish, and each date kept the asker that's earliest in its order. Those that were turned down asked for their next wish, until each had a date or had run out."
    </p>
    <SeasonOrders season={@season} own={@me.apartment}/>
    <SeasonAudit season={@season}/>
  }
  <h2>"Everyone's wishes"</h2>
  <AllWishes season={@season} own={@me.apartment}/>
}
