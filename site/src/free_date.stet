// Says that a date is free, if it is, with the button that takes it.
import ../../src/draws { Summary }
import ../../src/takings
import ./wording

pub view FreeDate(draw: Summary) {
  if draw.is_free {
    <div class="stack free-date">
      <p>
        <span class="badge success">"Free"</span>
        " The first apartment to ask gets it, and it isn't a win or a loss."
      </p>
      if draw.own is some(own) {
        if own.may_take {
          <button
            class="primary"
            aria-label="Take {wording.title(draw)} for {own.apartment}"
            on.click={await Server.takings.take_date(draw.date, own.apartment)}
          >
            "Take it for {own.apartment}"
          </button>
        } else {
          <p class="muted">"{own.apartment} gave it up, so it can't get it back."</p>
        }
      }
    </div>
  }
}
