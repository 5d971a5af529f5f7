// The first screen, with the draws for the holidays to come.
import icons { Icon }
import ../../src/account
import ../../src/apartments
import ../../src/draws { Summary }
import ../../src/people
import ./draw_card { DrawCard }
import ./first_steps { FirstSteps }
import ./holiday_look { Bunting }
import ./how_it_works { HowItWorks }
import ./layout { Shell }
import ./schedule_forms { OpenDialog, OpenSeasonDialog }
import ./season_card { SeasonCard }
import ./tickets { Stubs }
import ./wording

view HomeScreen() at "/" in Shell {
  live me = await Server.account.me()
  live all_draws = await Server.draws.list()
  live open = @all_draws.filter(draw => draw.stage is :open)
  live decided = @all_draws.filter(draw => draw.stage is :drawn and draw.days_away >= 0)
  var is_opening = false
  var is_opening_season = false

  <div class="banner">
    <Bunting/>
    <header>
      <hgroup>
        <h1>"Who gets the party room?"</h1>
        <p>"Enter the holidays that you'd like. Each draw that you lose improves your odds."</p>
      </hgroup>
      if @me.apartment is some(label) { <OwnChances key={label} label={label}/> }
    </header>
  </div>
  if @me.is_manager { <Newcomers/> }
  if @me.is_manager and @all_draws.is_empty() { <FirstSteps/> }
  <div class="row heading">
    <h2>"Open for entries"</h2>
    if @me.is_manager {
      <button class="end" on.click={@is_opening_season = true}>"Open a season"</button>
      <button class="primary" on.click={@is_opening = true}>
        <Icon name={icons.plus}/>
        "Open a draw"
      </button>
    }
  </div>
  if @open.is_empty() {
    <p class="empty">"No draw is open right now."</p>
  } else {
    <ul class="cards open">
      <Cards listed={@open} all_draws={@all_draws}/>
    </ul>
  }
  if not @decided.is_empty() {
    <h2 class="heading">"Drawn, and coming up"</h2>
    <ul class="cards decided">
      <Cards listed={@decided} all_draws={@all_draws}/>
    </ul>
  }
  <h2 class="heading">"How it works"</h2>
  <HowItWorks/>
  if @is_opening { <OpenDialog on.close={@is_opening = false}/> }
  if @is_opening_season { <OpenSeasonDialog on.close={@is_opening_season = false}/> }
}

// A season has one card, in the place of its first date that's listed.
view Cards(listed: List<Summary>, all_draws: List<Summary>) {
  for draw in listed {
    if draw.season is some(season) {
      if listed.first_where(it => it.season == season)?.date == draw.date {
        <SeasonCard season={season} dates={all_draws.filter(it => it.season == season)}/>
      }
    } else {
      <DrawCard draw={draw}/>
    }
  }
}

view OwnChances(label: Text) {
  live record = Server.apartments.one(label)

  if @record?.apartment.chances is some(chances) {
    <a class="card own-chances" href="/apartments/{label}">
      <small>"Apartment {label} has "</small>
      <b>{wording.chances(chances)}</b>
      <Stubs chances={chances}/>
    </a>
  }
}

view Newcomers() {
  live everyone = Server.people.list()
  live waiting = @everyone?.count(person => person.is_waiting) else 0

  if @waiting > 0 {
    <p class="alert warning">
      <a href="/people">
        "{@waiting.with_noun("person is", "people are")} waiting for an apartment."
      </a>
    </p>
  }
}
