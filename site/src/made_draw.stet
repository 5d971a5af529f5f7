// A draw that has been made: who has the date, the whole order, and how it came about.
import locale
import ../../share/lottery { Step }
import ../../src/draws { Details, Drawing, Summary }
import ./audit { Audit }
import ./door { Door }
import ./give_up_button { GiveUpButton }
import ./replay { Replay }
import ./weights_table { WeightsTable }
import ./wording

pub view MadeDraw(details: Details, drawing: Drawing, own: Text?) {
  <Holder draw={details.summary} drawing={drawing}/>
  <div class="beside">
    <div class="stack">
      <h2>"The order"</h2>
      <ol class="list order">
        for position, step in drawing.steps key step.entrant.apartment {
          <Place position={position} passes={details.summary.passes} step={step} own={own}/>
        }
      </ol>
    </div>
    <div class="stack">
      <h2>"How it was drawn"</h2>
      <Replay drawing={drawing} own={own}/>
      <h2>"The weights"</h2>
      <WeightsTable entrants={drawing.entrants} own={own}/>
      <Audit drawing={drawing} fingerprint={details.fingerprint}/>
    </div>
  </div>
}

view Holder(draw: Summary, drawing: Drawing) {
  <div class="card holder">
    if draw.holder is some(apartment) { <span class="plate">{apartment}</span> }
    <div>
      <h2>{wording.verdict(draw)}</h2>
      if draw.own is some(own) { <p>{wording.own_place(draw, own)}</p> }
      if draw.holder is some(apartment) and draw.winner != apartment {
        <p>
          "The date reached {apartment} on the eve or later, so it isn't a win. {apartment} keeps its loss, and isn't held back next year."
        </p>
      }
      if draw.winner is some(apartment) and draw.holder != apartment {
        <p>
          "{apartment} gave up on the holiday itself, so it's still the winner, and comes last next year."
        </p>
      }
      <p class="muted">"Drawn on {locale.date_time(drawing.at)}."</p>
    </div>
    if draw.own is some(own) and own.give_up_by is some(deadline) {
      next = drawing.steps.get(draw.passes + 1)?.entrant.apartment
      <GiveUpButton draw={draw} apartment={own.apartment} deadline={deadline} next={next}/>
    }
  </div>
}

view Place(position: Int, passes: Int, step: Step, own: Text?) {
  <li>
    <span class="rank">{wording.ordinal(position + 1)}</span>
    <Door label={step.entrant.apartment} own={own}/>
    <div class="muted">
      if step.entrant.won_last_year {
        "Won last year"
      } else {
        "Ticket {step.ticket} of {step.ticket_count}"
      }
    </div>
    if position < passes {
      <span class="badge">"Gave it up"</span>
    } else if position == passes {
      <span class="badge success">"Has the date"</span>
    }
  </li>
}
