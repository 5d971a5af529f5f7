// The top of each order in a season that has been drawn. A date's own page has the rest.
import ../../src/draws { Season }
import ./made_draw { Order }
import ./wording

pub view SeasonOrders(season: Season, own: Text?) {
  <div class="columns">
    for details in season.dates key details.summary.date {
      draw = details.summary
      drawing = details.drawing else continue
      <div class="stack">
        <h3>{wording.title(draw)}</h3>
        <Order
          draw={draw}
          steps={drawing.steps[..min(draw.passed.size + 5, drawing.steps.size)]}
          own={own}
        />
        <a href="/draws/{draw.date}">
          "The whole order for {draw.holiday.title}, with its weights and steps"
        </a>
      </div>
    }
  </div>
}
