// The planned day and the manager's buttons, which an open draw and an open season both have.
import icons { Icon }
import locale
import time { Date }
import ../../src/draws { Summary }
import ./schedule_forms { NoticeDialog }

pub view PlannedDay(draw: Summary) {
  if draw.notice.planned_for is some(day) {
    <p>
      "The draw is planned for {locale.date(day, :month_and_day)}. "
      if is_ahead(draw, day) {
        "Enter before that day."
      } else {
        "Entries can close at any moment."
      }
    </p>
  }
}

pub view Managing(
  draw: Summary,
  kind: Str,
  can_close: Bool,
  can_remove: Bool,
  on.close,
  on.remove,
) {
  var is_editing = false

  <div class="row managing">
    if draw.notice.planned_for is some(day) and is_ahead(draw, day) {
      <p class="muted">"You can close entries from {locale.date(day, :month_and_day)}."</p>
    } else if can_close {
      <button class="primary" on.click={await on.close()}>
        <Icon name={icons.dices}/>"Close entries and draw"
      </button>
    }
    <button on.click={@is_editing = true}>"Edit the notice"</button>
    if can_remove {
      <button on.click={await on.remove()}>"Remove this {kind}"</button>
    }
  </div>
  if @is_editing {
    <NoticeDialog draw={draw} on.close={@is_editing = false}/>
  }
}

// This goes by the server's day, and not the device's.
fn is_ahead(draw: Summary, day: Date) -> Bool { time.days_between(day, draw.date) < draw.days_away }
