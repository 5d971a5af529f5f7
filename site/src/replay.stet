// Goes through a draw one step at a time, with the bowl as it was at each.
import icons { Icon }
import ../../share/lottery { Step }
import ../../share/odds
import ../../src/draws { Drawing }
import ./tickets { Bowl }
import ./wording

pub view Replay(drawing: Drawing, own: Text?) {
  var position = 0
  var is_playing = false
  live last = drawing.steps.size - 1
  live gone = Set.of(drawing.steps[..@position].map(step => step.entrant.apartment))
  live remaining = drawing.entrants.filter(entrant => not @gone.has(entrant.apartment))
  live step = drawing.steps[@position]

  task play {
    run while @is_playing

    while @position < @last {
      await sleep(1.8s)
      @position = min(@position + 1, @last)
    }

    @is_playing = false
  }

  fn toggle_play() {
    if not @is_playing and @position == @last { @position = 0 }
    @is_playing = not @is_playing
  }

  <div class="card stack replay">
    <div class="row">
      <h2>"Step {@position + 1} of {drawing.steps.size}"</h2>
      <button
        class="ghost icon end"
        aria-label="Previous step"
        disabled={@position == 0}
        on.click={@position = max(@position - 1, 0)}
      >
        <Icon name={icons.chevron_left}/>
      </button>
      <button disabled={@last == 0} on.click={toggle_play()}>
        if @is_playing {
          <Icon name={icons.pause}/> "Pause"
        } else {
          <Icon name={icons.play}/> "Play"
        }
      </button>
      <button
        class="ghost icon"
        aria-label="Next step"
        disabled={@position == @last}
        on.click={@position = min(@position + 1, @last)}
      >
        <Icon name={icons.chevron_right}/>
      </button>
    </div>
    <p role="status">{narrate(@step, @position + 1)}</p>
    <Bowl remaining={@remaining} own={own} drawn={@step.ticket}/>
    <details>
      <summary>"Why ticket {@step.ticket}?"</summary>
      <p class="muted">{arithmetic(drawing.seed, @step, @position + 1)}</p>
    </details>
  </div>
}

fn narrate(step: Step, number: Int) -> Text {
  (apartment, place) = (step.entrant.apartment, wording.ordinal(number))
  pick = "Ticket {step.ticket} of {step.ticket_count} came out. It belongs to {apartment}, which is {place}."
  if not step.entrant.won_last_year { return pick }
  if odds.had_rivals(step) { return "Only last year's winners were left. {pick}" }
  "{apartment} won last year, so it waited until the bowl was empty. It's {place}."
}

fn arithmetic(seed: Str, step: Step, number: Int) -> Text {
  lucky = lottery.lucky_number(seed, number)
  "The SHA-256 of “{seed}:{number}” begins with {lucky.hex(12)}, which is {lucky} in decimal. "
    + "Dividing that by {step.ticket_count} leaves {lucky % step.ticket_count}, and tickets count from 1."
}
