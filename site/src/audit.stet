// The page draws the order again by itself, and compares that with the server's.
import icons { Icon }
import ../../share/lottery
import ../../src/draws { Drawing }

fn checks_out(drawing: Drawing, fingerprint: Str) -> Bool {
  lottery.fingerprint(drawing.seed) == fingerprint
    and lottery.draw(drawing.entrants, drawing.seed) == drawing.steps
}

pub view Audit(drawing: Drawing, fingerprint: Text) {
  live is_sound = checks_out(drawing, fingerprint)

  <div class="card stack">
    if @is_sound {
      <h2 class="success"><Icon name={icons.shield_check}/> " Checked on your device"</h2>
      <p class="muted">
        "This seed has the fingerprint below, and these weights and this seed give this order."
      </p>
    } else {
      <h2 class="danger"><Icon name={icons.shield_alert}/> " This draw doesn't check out"</h2>
      <p>
        "The seed doesn't match its fingerprint, or doesn't give this order. Tell your neighbors."
      </p>
    }
    <dl>
      <dt>"Fingerprint, shown since the draw opened"</dt>
      <dd><code class="digest">{fingerprint}</code></dd>
      <dt>"Seed, secret until it closed"</dt>
      <dd><code class="digest">{drawing.seed}</code></dd>
    </dl>
  </div>
}
