// What the thermal camera shows on top of its picture.
import ../picture/ironbow { stops }
import ../play/sight { targets_in }
import ../play/words { capitalized, degrees }
import ../state/game
import ../state/inspection
import ../state/walk

fn percent(fraction: F64) -> F64 { (fraction * 100.0).round_to(2) }

// The crosshair, and the temperature under it.
pub view Meter() {
  seen = inspection.sighting else return
  (x, y) = inspection.aim

  <div
    class="meter"
    class.is-curious={seen.subject is :quirk(_)}
    class.is-leftward={x > 0.68}
    class.is-upward={y > 0.8}
    style.left="{percent(x)}%"
    style.top="{percent(y)}%"
  >
    <p>
      <b>{degrees(seen.temperature)}</b>
      if seen.subject is :quirk(_) { <em>"That's odd. Click to log it."</em> }
    </p>
  </div>
  <p class="surface">{capitalized(seen.name)}</p>
}

// A button round each thing that's in view.
pub view Rings() {
  for target in targets_in(walk.camera) {
    <button
      class="ring plain"
      class.is-read={game.notebook.has_read(target.thing)}
      aria-label="Read the {target.thing.label}"
      style.left="{percent(target.x)}%"
      style.top="{percent(target.y)}%"
      on.click={inspection.read_thing(target.thing)}
    >
      <span>{target.thing.label}</span>
    </button>
  }
}

// The key to the colors, which are evenly spaced here whatever their temperatures.
pub view Scale() {
  <svg class="scale" viewBox="0 0 50 220" aria-hidden="true">
    <linearGradient id="ironbow" x1="0" y1="1" x2="0" y2="0">
      for i, (_, color) in stops key i {
        <stop
          offset={F64(i) / F64(stops.size - 1)}
          stop-color="rgb({color >> 16} {(color >> 8) & 255} {color & 255})"
        />
      }
    </linearGradient>
    <rect x="40" y="10" width="8" height="200" rx="4" fill="url(#ironbow)"/>
    for i, (temperature, _) in stops key i {
      if i % 2 == 0 {
        <text x="34" y={214 - 200 * i / (stops.size - 1)}>"{temperature.to_fixed(0)}°"</text>
      }
    }
  </svg>
}
