// A draw that's still taking entries.
import icons { Icon }
import locale
import router
import time { Date }
import widgets/dialog
import ../../src/account { Me }
import ../../src/draws { Details, Summary }
import ../../src/results
import ../../src/schedule
import ./entry_button { EntryButton, OwnOdds }
import ./schedule_forms { NoticeDialog }
import ./tickets { Bowl }
import ./weights_table { WeightsTable }
import ./wording

pub view OpenDraw(details: Details, me: Me) {
  live draw = details.summary

  <div class="beside">
    <div class="stack">
      <div class="card stack">
        <h2>"Entries are open"</h2>
        <p>{wording.turnout(@draw)}</p>
        <PlannedDay draw={@draw}/>
        if @draw.own is some(own) {
          <OwnOdds own={own}/>
          <EntryButton draw={@draw} own={own}/>
        } else {
          <p class="muted">
            "If you live here too, "
            <a href="/people">"assign yourself an apartment"</a>
            " to enter."
          </p>
        }
        if me.is_manager and @draw.season is none { <ManagerButtons draw={@draw}/> }
      </div>
      <div class="card stack">
        <h2><Icon name={icons.lock}/> " The luck is sealed"</h2>
        <p class="muted">
          "A secret seed was chosen when this draw opened. Here is its fingerprint, so you can check afterward that the same seed was used."
        </p>
        <code class="digest">{details.fingerprint}</code>
      </div>
    </div>
    <div class="stack">
      <h2>"In the bowl so far"</h2>
      if details.entrants.is_empty() {
        <p class="empty">"Each apartment's tickets will show here as it enters."</p>
      } else {
        <Bowl remaining={details.entrants} own={me.apartment}/>
        <WeightsTable entrants={details.entrants} own={me.apartment}/>
        <p class="muted">
          "Weights are fixed when entries close. Until then, other draws can change them."
        </p>
      }
    </div>
  </div>
}

pub view PlannedDay(draw: Summary) {
  if draw.notice.planned_for is some(day) {
    <p>
      "The draw is planned for {locale.date(day, :month_and_day)}. "
      if is_ahead(draw, day) {
        "Enter before that day."
      } else {
        "Entries can close at any moment."
      }
    </p>
  }
}

// This goes by the server's day, and not the device's.
fn is_ahead(draw: Summary, day: Date) -> Bool { time.days_between(day, draw.date) < draw.days_away }

view ManagerButtons(draw: Summary) {
  <Managing
    draw={draw}
    kind="draw"
    can_close={draw.entrant_count > 0}
    can_remove={draw.entrant_count == 0}
    on.close={await close(draw)}
    on.remove={await remove(draw)}
  />
}

pub view SeasonButtons(season: Text, dates: List<Summary>, first_open: Summary) {
  <Managing
    draw={first_open}
    kind="season"
    can_close={dates.any(it => it.stage is :open and it.entrant_count > 0)}
    can_remove={dates.all(it => it.entrant_count == 0)}
    on.close={await close_season(season, dates)}
    on.remove={await remove_season(season)}
  />
}

view Managing(draw: Summary, kind: Str, can_close: Bool, can_remove: Bool, on.close, on.remove) {
  var is_editing = false

  <div class="row managing">
    if draw.notice.planned_for is some(day) and is_ahead(draw, day) {
      <p class="muted">"You can close entries from {locale.date(day, :month_and_day)}."</p>
    } else if can_close {
      <button class="primary" on.click={await on.close()}>
        <Icon name={icons.dices}/>"Close entries and draw"
      </button>
    }
    <button on.click={@is_editing = true}>"Edit the notice"</button>
    if can_remove {
      <button on.click={await on.remove()}>"Remove this {kind}"</button>
    }
  </div>
  if @is_editing {
    <NoticeDialog draw={draw} on.close={@is_editing = false}/>
  }
}

fn close(draw: Summary) {
  detail = "{wording.turnout(draw)} The order is drawn at once, and nobody can rerun or change it."
  if await dialog.confirm("Draw {wording.title(draw)} now?", detail, accept: "Draw now") {
    await Server.results.close(draw.date)
  }
}

fn remove(draw: Summary) {
  question = "Remove the draw for {wording.title(draw)}?"
  if await dialog.confirm(question, accept: "Remove", is_destructive: true) {
    await Server.schedule.remove(draw.date)
    router.replace("/")
  }
}

fn close_season(season: Text, dates: [Summary]) {
  var detail = "Every date is drawn and shared out at once, and nobody can rerun or change that."
  for draw in dates {
    if draw.stage is :open and draw.entrant_count == 0 {
      detail += " Nobody has entered {wording.title(draw)}, so it stays open as a single draw."
    }
  }

  if await dialog.confirm("Draw this season now?", detail, accept: "Draw now") {
    await Server.results.close_season(season)
  }
}

fn remove_season(season: Text) {
  if await dialog.confirm("Remove this season?", accept: "Remove", is_destructive: true) {
    await Server.schedule.remove_season(season)
    router.replace("/")
  }
}
