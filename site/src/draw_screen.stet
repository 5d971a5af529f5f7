// One draw, from its opening to its result.
import time { Date }
import ../../share/holidays
import ../../src/account
import ../../src/draws
import ./holiday_look { Bunting, Emblem, theme }
import ./layout { Shell }
import ./made_draw { MadeDraw }
import ./open_draw { OpenDraw }
import ./wording

view DrawScreen(date: Date) at "/draws/{date}" in Shell {
  live me = await Server.account.me()
  live details = await Server.draws.one(date)
  live draw = @details.summary

  <title>{wording.title(@draw)}</title>
  <div class="banner {theme(@draw.holiday)}">
    <Bunting/>
    <header>
      <Emblem holiday={@draw.holiday}/>
      <hgroup>
        <h1>{wording.title(@draw)}</h1>
        <p><i lang="pt-BR">{@draw.holiday.local_name}</i> " · {wording.when(@draw)}"</p>
      </hgroup>
    </header>
  </div>
  if not @draw.notice.note.is_blank() {
    <p class="note"><b>"From the manager: "</b> {@draw.notice.note}</p>
  }
  if holidays.falling_on(date) is [one, other] {
    <p class="alert">
      "This date is both {one.title} and {other.title}. Last year's winners of both come last, and its winner comes last for both next year."
    </p>
  }
  if @draw.season is some(season) {
    <p class="alert">
      <span>
        "This date is in " <a href="/seasons/{season}">"a season"</a>
        ", whose dates are shared out by each apartment's wishes. Its page checks the sharing. The odds here are of coming first in this order."
      </span>
    </p>
  }
  match @draw.stage {
    :open => <OpenDraw details={@details} me={@me}/>
    :drawn => if @details.drawing is some(drawing) {
      <MadeDraw details={@details} drawing={drawing} own={@me.apartment}/>
    }
    :lapsed => <p class="alert">"The holiday went by without a draw, so nobody won or lost."</p>
  }
  <p><a href="/logbook?draw={date}">"See this draw in the logbook"</a></p>
}
