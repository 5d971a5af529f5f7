// One apartment, with the draws that account for its chances.
import locale
import router
import widgets/dialog
import ../../src/account
import ../../src/apartments { Attempt, TakenDate }
import ./holiday_look { Emblem }
import ./layout { Shell }
import ./tickets { Stubs }
import ./wording

view ApartmentScreen(label: Text) at "/apartments/{label}" in Shell {
  live me = await Server.account.me()
  live record = await Server.apartments.one(label)
  live apartment = @record.apartment

  <title>"Apartment {label}"</title>
  <header>
    <hgroup>
      <h1>"Apartment {label}"</h1>
      <p>
        if @apartment.residents.is_empty() {
          "No residents yet"
        } else {
          "{locale.list(@apartment.residents)}"
        }
      </p>
    </hgroup>
    if @me.is_manager and @record.is_unused {
      <button on.click={await remove(label)}>"Remove this apartment"</button>
    }
  </header>
  <dl class="stats">
    <div>
      <dt>"Chances"</dt>
      <dd class="figure">"{@apartment.chances}"</dd>
      <dd><Stubs chances={@apartment.chances}/></dd>
    </div>
    <div><dt>"Losses"</dt><dd class="figure">"{@apartment.losses}"</dd></div>
    <div><dt>"Wins"</dt><dd class="figure">"{@apartment.wins}"</dd></div>
  </dl>
  <h2>"Its draws"</h2>
  if @record.attempts.is_empty() {
    <p class="empty">"It hasn't been in a draw yet. Every apartment starts with one chance."</p>
  } else {
    <ul class="list attempts">
      for attempt in @record.attempts {
        has_lost_season = @record.attempts.any(it => it.season == attempt.season and it.is_loss)
        <AttemptRow attempt={attempt} has_lost_season={has_lost_season}/>
      }
    </ul>
  }
  if not @record.taken.is_empty() {
    <h2>"Free dates that it took"</h2>
    <p class="muted">"These are neither wins nor losses."</p>
    <ul class="list taken">
      for taken in @record.taken { <TakenRow taken={taken}/> }
    </ul>
  }
}

view TakenRow(taken: TakenDate) {
  <li>
    <Emblem holiday={taken.holiday}/>
    <div><a href="/draws/{taken.date}">{taken.holiday.title_on(taken.date)}</a></div>
    <span class="badge">
      if taken.is_given_up { "Took it, and gave it up" } else { "Took the date" }
    </span>
  </li>
}

view AttemptRow(attempt: Attempt, has_lost_season: Bool) {
  <li>
    <Emblem holiday={attempt.holiday}/>
    <div>
      <a href="/draws/{attempt.date}">{attempt.holiday.title_on(attempt.date)}</a>
      <small>"{wording.ordinal(attempt.place)} of {attempt.entrant_count}"</small>
      if attempt.outcome is :got_it_late {
        <small>"It was passed the date on the eve or later, which isn't a win."</small>
      } else if attempt.outcome is :gave_up_on_the_day {
        <small>"It gave up on the holiday itself, so the win still counts."</small>
      }
      if attempt.season is some(season) and attempt.outcome is :lost | :got_it_late {
        <small>
          if has_lost_season { "It has no win in " } else { "It got another date in " }
          <a href="/seasons/{season}">"this season"</a>
          if has_lost_season { ", which is one loss in all." } else { ", so this isn't a loss." }
        </small>
      }
    </div>
    match attempt.outcome {
      :won => <span class="badge success">"Won"</span>
      :gave_up => <span class="badge">"Won, and gave it up"</span>
      :gave_up_on_the_day => <span class="badge success">"Won, and gave it up"</span>
      :lost | :got_it_late => if attempt.is_loss {
        <span class="badge warning">"Lost: +1 chance"</span>
      } else {
        <span class="badge">"No extra chance"</span>
      }
    }
  </li>
}

fn remove(label: Text) {
  if await dialog.confirm("Remove apartment {label}?", accept: "Remove", is_destructive: true) {
    await Server.apartments.remove(label)
    router.replace("/apartments")
  }
}
