// Where someone's apartment stands in an open draw, and the button that enters or withdraws it.
import icons { Icon }
import ../../src/draws { OwnPart, Summary }
import ../../src/entries
import ./tickets { Stubs }
import ./wording

pub view OwnOdds(own: OwnPart) {
  if own.prospects is some(prospects) {
    chances = prospects.entrant.chances()
    odds = wording.percent(prospects.odds)
    <p class="own-odds">
      if prospects.entrant.won_last_year {
        "{own.apartment} won last year, so it comes after every other entrant."
      } else if own.entered_by is none {
        <Stubs chances={chances}/>
        " You'd have {wording.chances(chances)}, or {odds} odds so far."
      } else {
        <Stubs chances={chances}/>
        " You have {wording.chances(chances)}, or {odds} odds so far."
      }
    </p>
  }
}

// The two buttons aren't in the same place, so that a double click can't undo itself.
pub view EntryButton(draw: Summary, own: OwnPart) {
  <div class="row entry">
    if own.entered_by is some(name) {
      <p class="success"><Icon name={icons.circle_check}/> " Entered by {name}"</p>
      <button
        class="ghost small end"
        aria-label="Withdraw from {wording.title(draw)}"
        on.click={await Server.entries.withdraw(draw.date, own.apartment)}
      >
        "Withdraw"
      </button>
    } else {
      <button
        class="primary"
        aria-label="Enter {own.apartment} for {wording.title(draw)}"
        on.click={await Server.entries.enter(draw.date, own.apartment)}
      >
        <Icon name={icons.ticket}/>
        "Enter {own.apartment}"
      </button>
    }
  </div>
}
