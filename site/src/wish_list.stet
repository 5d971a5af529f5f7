// The viewer's apartment's wishes in an open season, with the buttons that put them in order.
import icons { Icon }
import time { Date }
import ../../src/draws { Summary }
import ../../src/wishes
import ./wording

pub view WishList(season: Text, dates: List<Summary>) {
  live saved = dates
    .filter(it => it.stage is :open and it.own?.rank is not none)
    .sorted_by(it => it.own?.rank else 0)

  // A new ranking shows at once, and goes back if it's refused.
  live sent = Server.wishes.reorder.pending_for(season)?.ranking
  live wished = @saved.sorted_by(it => @sent?.find(it.date) else 0)

  fn move(apartment: Text, date: Date, position: Int) {
    var ranking = @wished.map(it => it.date).filter(it => it != date)
    ranking.insert(position, date)
    Server.wishes.reorder(season, apartment, ranking)
  }

  if dates.first()?.own is some(own) {
    <div class="stack wishes">
      <h4>"Your wishes, with your favorite first"</h4>
      if @wished.size < 2 {
        <p class="muted">"Enter every date that you'd take. You can then put them in order."</p>
      } else {
        <ol class="list">
          for position, draw in @wished {
            title = wording.title(draw)
            <li>
              <div><span><b>{wording.ordinal(position + 1)}</b> " {title}"</span></div>
              if position > 1 {
                <button
                  class="icon"
                  aria-label="Put {title} first"
                  on.click={move(own.apartment, draw.date, 0)}
                >
                  <Icon name={icons.chevrons_up}/>
                </button>
              }
              if position > 0 {
                <button
                  class="icon"
                  aria-label="Move {title} up"
                  on.click={move(own.apartment, draw.date, position - 1)}
                >
                  <Icon name={icons.chevron_up}/>
                </button>
              }
            </li>
          }
        </ol>
      }
    </div>
  }
}
