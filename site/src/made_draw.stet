// A draw that has been made: who has the date, the whole order, and how it came about.
import locale
import ../../share/lottery { Step }
import ../../share/odds
import ../../src/draws { Details, Drawing, Passing, Summary }
import ./audit { Audit }
import ./door { Door }
import ./free_date { FreeDate }
import ./give_up_button { GiveUpButton }
import ./replay { Replay }
import ./weights_table { WeightsTable }
import ./wording

pub view MadeDraw(details: Details, drawing: Drawing, own: Text?) {
  <Holder draw={details.summary} drawing={drawing}/>
  <div class="beside">
    <div class="stack">
      <h2>"The order"</h2>
      <Order draw={details.summary} steps={drawing.steps} own={own}/>
    </div>
    <div class="stack">
      <h2>"How it was drawn"</h2>
      <Replay drawing={drawing} own={own}/>
      <h2>"The weights"</h2>
      <WeightsTable entrants={drawing.entrants} own={own}/>
      <Audit drawing={drawing} fingerprint={details.fingerprint}/>
    </div>
  </div>
}

view Holder(draw: Summary, drawing: Drawing) {
  <div class="card holder">
    if draw.holder is some(apartment) { <span class="plate">{apartment}</span> }
    <div>
      <h2>{wording.verdict(draw)}</h2>
      if draw.own is some(own) { <p>{wording.own_place(draw, own)}</p> }
      if draw.is_taken {
        <p>"The date was free, so taking it is neither a win nor a loss."</p>
      } else if draw.holder is some(apartment) and draw.winner != apartment {
        keeps = if draw.season is none { "keeps its loss" } else { "loses no chance by it" }
        <p>
          "The date reached {apartment} on the eve or later, so it isn't a win. {apartment} {keeps}, and isn't held back next year."
        </p>
      }
      if draw.winner is some(apartment) and draw.holder != apartment {
        <p>
          "{apartment} gave up on the holiday itself, so it's still the winner, and comes last next year."
        </p>
      }
      <FreeDate draw={draw}/>
      <p class="muted">"Drawn on {locale.date_time(drawing.at)}."</p>
    </div>
    if draw.own is some(own) and own.give_up_by is some(deadline) {
      <GiveUpButton draw={draw} apartment={own.apartment} deadline={deadline}/>
    }
  </div>
}

pub view Order(draw: Summary, steps: [Step], own: Text?) {
  <ol class="list order">
    for position, step in steps key step.entrant.apartment {
      <Place position={position} passed={draw.passed} step={step} own={own}/>
    }
  </ol>
}

view Place(position: Int, passed: [Passing], step: Step, own: Text?) {
  <li>
    <span class="rank">{wording.ordinal(position + 1)}</span>
    <Door label={step.entrant.apartment} own={own}/>
    <div class="muted">
      if not step.entrant.won_last_year {
        "Ticket {step.ticket} of {step.ticket_count}"
      } else if odds.had_rivals(step) {
        "Won last year. Ticket {step.ticket} of {step.ticket_count}"
      } else {
        "Won last year"
      }
      match passed.get(position) {
        some(:preferred(holiday)) => <small>
          "It got {holiday.title}, which it ranked higher."
        </small>
        some(:had_a_win) => <small>"It had a win in this season when the date reached it."</small>
        else => {}
      }
    </div>
    if passed.get(position) is some(passing) {
      <span class="badge">
        if passing is :gave_up { "Gave it up" } else { "Passed over" }
      </span>
    } else if position == passed.size {
      <span class="badge success">"Has the date"</span>
    }
  </li>
}
