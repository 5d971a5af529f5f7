// The viewer's apartment's wishes in an open season, which they put in order by dragging or
// tapping.
import time { Date }
import extra/sortable { Sortable }
import ../../src/draws { Summary }
import ../../src/wishes
import ./wording

pub view WishList(season: Text, dates: List<Summary>) {
  live saved = dates
    .filter(it => it.stage is :open and it.own?.rank is not none)
    .sorted_by(it => it.own?.rank else 0)

  // A new ranking shows at once, and goes back if it's refused.
  live sent = Server.wishes.reorder.pending_for(season)?.ranking
  live wished = @saved.sorted_by(it => @sent?.find(it.date) else 0)

  fn reorder(apartment: Text, move: sortable.Move<Date>) {
    var ranking = @wished.map(it => it.date)
    move.apply(edit ranking, date => date)
    Server.wishes.reorder(season, apartment, ranking)
  }

  if dates.first()?.own is some(own) {
    <div class="stack wishes">
      <h4>"Your wishes"</h4>
      if @wished.size < 2 {
        <p class="muted">
          "Enter every date that you'd take. You can then put your favorite first."
        </p>
      } else {
        <p class="muted">
          "Your favorite goes first. Drag a date, or tap its handle and then its new place."
        </p>
        <Sortable
          items={@wished}
          id={draw => draw.date}
          name={draw => wording.title(draw)}
          label="Your wishes"
          on.move={reorder(own.apartment, value)}
        >
          view row(draw) {
            <b>{wording.ordinal((@wished.find_where(it => it.date == draw.date) else 0) + 1)}</b>
            " {wording.title(draw)}"
          }
        </Sortable>
      }
    </div>
  }
}
