// The page draws each order and shares out a season again by itself, and compares that with the
// server's.
import icons { Icon }
import ../../share/lottery
import ../../share/sharing { Orders }
import ../../src/draws { Drawing, Season }

fn checks_out(drawing: Drawing, fingerprint: Str) -> Bool {
  lottery.fingerprint(drawing.seed) == fingerprint
    and lottery.draw(drawing.entrants, drawing.seed) == drawing.steps
}

pub view Audit(drawing: Drawing, fingerprint: Text) {
  live is_sound = checks_out(drawing, fingerprint)

  <div class="card stack">
    if @is_sound {
      <h2 class="success"><Icon name={icons.shield_check}/> " Checked on your device"</h2>
      <p class="muted">
        "This seed has the fingerprint below, and these weights and this seed give this order."
      </p>
    } else {
      <h2 class="danger"><Icon name={icons.shield_alert}/> " This draw doesn't check out"</h2>
      <p>
        "The seed doesn't match its fingerprint, or doesn't give this order. Tell your neighbors."
      </p>
    }
    <dl>
      <dt>"Fingerprint, shown since the draw opened"</dt>
      <dd><code class="digest">{fingerprint}</code></dd>
      <dt>"Seed, secret until it closed"</dt>
      <dd><code class="digest">{drawing.seed}</code></dd>
    </dl>
  </div>
}

fn season_checks_out(season: Season) -> Bool {
  var orders = Orders()
  for details in season.dates {
    drawing = details.drawing else continue
    if not checks_out(drawing, details.fingerprint) { return false }

    // Otherwise an apartment could be kept from a date by leaving it out of its wishes.
    date = details.summary.date
    order = drawing.steps.map(step => step.entrant.apartment)
    wishers = season.wishes.filter(it => it.dates.has(date)).map(it => it.apartment)
    if wishers.sorted() != order.sorted() { return false }
    orders[date] = order
  }

  shared = sharing.share(orders, Map.of(season.wishes, it => (it.apartment, it.dates)))
  season.dates.all(details => {
    draw = details.summary
    order = orders.get(draw.date) else return true
    first = draw.passed.find_where(it => it is not :preferred(_)) else draw.passed.size
    by_the_order = if draw.is_taken { none } else { draw.holder }
    first == (shared.get(draw.date) else order.size)
      and by_the_order == order.get(draw.passed.size)
      and (draw.passed.get(first) is none | some(:gave_up))
  })
}

pub view SeasonAudit(season: Season) {
  live is_sound = season_checks_out(season)

  <div class="card stack">
    if @is_sound {
      <h2 class="success"><Icon name={icons.shield_check}/> " Checked on your device"</h2>
      <p class="muted">
        "Each date's seed has its fingerprint and gives its order, and these orders and wishes share the dates out as the closing did."
      </p>
    } else {
      <h2 class="danger"><Icon name={icons.shield_alert}/> " This season doesn't check out"</h2>
      <p>
        "A seed doesn't give its order, or the orders and wishes don't give this sharing. Tell your neighbors."
      </p>
    }
  </div>
}
