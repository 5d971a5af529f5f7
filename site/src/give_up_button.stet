// The button with which the apartment that has a date passes it on.
import locale
import time { Date }
import widgets/dialog
import ../../src/draws { Summary }
import ../../src/give_ups
import ./wording

pub view GiveUpButton(draw: Summary, apartment: Text, deadline: Date) {
  fn give_up() {
    question = "Give up {wording.title(draw)}?"
    var detail = match draw.next {
      some(label) => "It passes to {label}, and you can't get it back."
      none if draw.is_taken => "It will be free again, for the first apartment that asks."
      none => "Nobody else is in line, and you can't get it back."
    }

    // This is said on the eve too, since midnight may come while the question is open.
    if draw.winner == apartment and deadline == draw.date {
      day = locale.date(draw.date, :month_and_day)
      detail += " If you give it up on the holiday itself, {day}, you still count as the winner, and come last next year."
    }

    if await dialog.confirm(question, detail, accept: "Give it up", is_destructive: true) {
      await Server.give_ups.give_up(draw.date, apartment)
    }
  }

  <div class="stack give-up">
    <button on.click={await give_up()}>"Give up the date"</button>
    <small class="muted">"You can until the end of {locale.date(deadline, :month_and_day)}."</small>
  </div>
}
