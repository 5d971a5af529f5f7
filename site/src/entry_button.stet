// The button that enters someone's apartment in a draw, or withdraws it.
import icons { Icon }
import ../../src/draws { OwnPart, Summary }
import ../../src/entries
import ./wording

// The two buttons aren't in the same place, so that a double click can't undo itself.
pub view EntryButton(draw: Summary, own: OwnPart) {
  <div class="row entry">
    if own.entered_by is some(name) {
      <p class="success"><Icon name={icons.circle_check}/> " Entered by {name}"</p>
      <button
        class="ghost small end"
        aria-label="Withdraw from {wording.title(draw)}"
        on.click={await Server.entries.withdraw(draw.date, own.apartment)}
      >
        "Withdraw"
      </button>
    } else {
      <button
        class="primary"
        aria-label="Enter {own.apartment} for {wording.title(draw)}"
        on.click={await Server.entries.enter(draw.date, own.apartment)}
      >
        <Icon name={icons.ticket}/>
        "Enter {own.apartment}"
      </button>
    }
  </div>
}
