// The dialogs in which a manager opens a draw or a season, or changes its notice.
import editing { Draft }
import locale
import router
import text_search
import time
import widgets/combobox { MultiSelect, Option }
import widgets/dialog
import ../../share/holidays { Holiday }
import ../../src/draws { Summary }
import ../../src/schedule { Notice }
import ./layout { Field }

pub view OpenDialog(on.close) {
  live occasions = Server.schedule.openable()

  fn open(holiday: Holiday, planned_for: time.Date?, note: schedule.Note) {
    date = await Server.schedule.open(holiday, Notice { planned_for, note })
    router.push("/draws/{date}")
  }

  <dialog.Dialog aria-label="New draw" on.close={on.close()}>
    <form on.submit={await open(form)}>
      <h2>"New draw"</h2>
      <label>
        "Holiday"
        <select name="holiday" required>
          <option value="">"Choose a holiday"</option>
          for occasion in @occasions else [] {
            <option value={occasion.holiday.name}>
              "{occasion.holiday.title}, {locale.date(occasion.date)}"
            </option>
          }
        </select>
      </label>
      <FirstNotice on.cancel={on.close()}/>
    </form>
  </dialog.Dialog>
}

pub view OpenSeasonDialog(on.close) {
  var chosen: List<Option> = []
  var search = ""
  live occasions = Server.schedule.openable()
  live options = @occasions
    ?.map(it => Option {
      value: it.holiday.name,
      label: "{it.holiday.title}, {locale.date(it.date)}",
    })
    .filter(it => text_search.contains(it.label, @search))

  fn open(planned_for: time.Date?, note: schedule.Note) {
    wanted = @chosen.filter_map(it => Holiday.from_name(it.value))
    season = await Server.schedule.open_season(wanted, Notice { planned_for, note })
    router.push("/seasons/{season}")
  }

  <dialog.Dialog aria-label="New season" on.close={on.close()}>
    // allow(unchecked-edit): This opens a new season, and replaces nothing that's saved.
    <form on.submit={await open(form)}>
      <h2>"New season"</h2>
      <p class="muted">
        "Choose two or more holidays to draw together. Apartments rank them, and each wins one at most."
      </p>
      <label>
        "Holidays"
        <MultiSelect
          chosen={@chosen}
          options={@options}
          on.search={@search = value}
          on.change={@chosen = value}
        />
      </label>
      <FirstNotice on.cancel={on.close()}/>
    </form>
  </dialog.Dialog>
}

// The rest of a form that opens a draw or a season.
view FirstNotice(on.cancel) {
  <Field label="Planned day of the draw" name="planned_for" type="date" required/>
  <label>"Note to residents (optional)" <textarea name="note"></textarea></label>
  <p class="muted">
    "Plan it for at least four days after today. You can close entries from that day on, and they stay open until you do."
  </p>
  <footer>
    <button type="button" on.click={on.cancel()}>"Cancel"</button>
    <button class="primary">"Open entries"</button>
  </footer>
}

// For a date of a season, this edits the whole season's notice.
pub view NoticeDialog(draw: Summary, on.close) {
  var draft = Draft.of(draw.notice)

  <dialog.Dialog aria-label="Notice to residents" on.close={on.close()}>
    <form
      edits={edit @draft}
      key={draw.date}
      on.submit={
        if draw.season is some(season) {
          await Server.schedule.set_season_notice(season, form)
        } else {
          await Server.schedule.set_notice(draw.date, form)
        }

        await on.close()
      }
    >
      <h2>"Notice to residents"</h2>
      <Field label="Planned day of the draw" type="date" value={edit @draft.planned_for}/>
      <label>"Note to residents (optional)" <textarea value={edit @draft.note}></textarea></label>
      <p class="muted">
        "You can put the draw off until {if draw.season is none { "its" } else { "the first" }} holiday. An earlier day has to be at least four days after today, and residents get an email."
      </p>
      <footer>
        <button type="button" on.click={on.close()}>"Cancel"</button>
        <button class="primary">"Save"</button>
      </footer>
    </form>
  </dialog.Dialog>
}
