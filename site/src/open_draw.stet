// A draw that's still taking entries.
import icons { Icon }
import router
import widgets/dialog
import ../../src/account { Me }
import ../../src/draws { Details, Summary }
import ../../src/results
import ../../src/schedule
import ./entry_button { EntryButton, OwnOdds }
import ./managing { Managing, PlannedDay }
import ./tickets { Bowl }
import ./weights_table { WeightsTable }
import ./wording

pub view OpenDraw(details: Details, me: Me) {
  live draw = details.summary

  <div class="beside">
    <div class="stack">
      <div class="card stack">
        <h2>"Entries are open"</h2>
        <p>{wording.turnout(@draw)}</p>
        <PlannedDay draw={@draw}/>
        if @draw.own is some(own) {
          <OwnOdds own={own}/>
          <EntryButton draw={@draw} own={own}/>
        } else {
          <p class="muted">
            "If you live here too, "
            <a href="/people">"assign yourself an apartment"</a>
            " to enter."
          </p>
        }
        if me.is_manager and @draw.season is none { <ManagerButtons draw={@draw}/> }
      </div>
      <div class="card stack">
        <h2><Icon name={icons.lock}/> " The luck is sealed"</h2>
        <p class="muted">
          "A secret seed was chosen when this draw opened. Here is its fingerprint, so you can check afterward that the same seed was used."
        </p>
        <code class="digest">{details.fingerprint}</code>
      </div>
    </div>
    <div class="stack">
      <h2>"In the bowl so far"</h2>
      if details.entrants.is_empty() {
        <p class="empty">"Each apartment's tickets will show here as it enters."</p>
      } else {
        <Bowl remaining={details.entrants} own={me.apartment}/>
        <WeightsTable entrants={details.entrants} own={me.apartment}/>
        <p class="muted">
          "Weights are fixed when entries close. Until then, other draws can change them."
        </p>
      }
    </div>
  </div>
}

view ManagerButtons(draw: Summary) {
  <Managing
    draw={draw}
    kind="draw"
    can_close={draw.entrant_count > 0}
    can_remove={draw.entrant_count == 0}
    on.close={await close(draw)}
    on.remove={await remove(draw)}
  />
}

fn close(draw: Summary) {
  detail = "{wording.turnout(draw)} The order is drawn at once, and nobody can rerun or change it."
  if await dialog.confirm("Draw {wording.title(draw)} now?", detail, accept: "Draw now") {
    await Server.results.close(draw.date)
  }
}

fn remove(draw: Summary) {
  question = "Remove the draw for {wording.title(draw)}?"
  if await dialog.confirm(question, accept: "Remove", is_destructive: true) {
    await Server.schedule.remove(draw.date)
    router.replace("/")
  }
}
