// What the thermal camera shows on top of its picture.
import ../picture/ironbow { stops }
import ../play/words { capitalized, degrees }
import ../state/game
import ../state/inspection
import ../state/presses

fn percent(fraction: F64) -> F64 { (fraction * 100.0).round_to(2) }

// The crosshair, and the temperature under it.
pub view Meter() {
  seen = inspection.sighting else return
  (x, y) = inspection.aim

  // The figure keeps inside the picture, and if there's room, off the label of a ring to its right.
  is_by_a_ring = inspection.targets.any(it => 0.0 < it.x - x < 0.15 and 0.0 < it.y - y < 0.15)

  <div
    class="meter"
    class.is-leftward={x > 0.66 or (x > 0.34 and is_by_a_ring)}
    style.left="{percent(x)}%"
    style.top="{percent(y)}%"
  >
    <p style.translate="0 {-percent(y)}%">
      <b>{degrees(seen.temperature)}</b>
      if seen.deed is :log(_, _) { <em>"That's odd. Click to log it."</em> }
    </p>
  </div>
  <p class="surface">{capitalized(seen.name)}</p>
}

// A button round each thing that's in view, and each footprint that those she has read lead to.
pub view Rings() {
  for target in inspection.targets {
    <presses.Button
      deed={:read(target.thing)}
      class="ring plain"
      class.is-read={game.notebook.has_read(target.thing)}
      aria-label="Read the {target.thing.label}"
      style.left="{percent(target.x)}%"
      style.top="{percent(target.y)}%"
    >
      <span>{target.thing.label}</span>
    </presses.Button>
  }
  for target in inspection.footprints {
    <presses.Button
      deed={:read_footprint(target.thing)}
      class="ring footprint plain"
      class.is-read={game.clues_on(target.thing).footprint != :waiting}
      class.has-room-below={target.y < 0.8}
      aria-label="Read the footprint by the {target.thing.label}"
      style.left="{percent(target.x)}%"
      style.top="{percent(target.y)}%"
    >
      <span>"footprint"</span>
    </presses.Button>
  }
}

// The key to the colors, which are evenly spaced here whatever their temperatures.
pub view Scale() {
  <svg class="scale" viewBox="0 0 50 220" aria-hidden="true">
    <linearGradient id="ironbow" x1="0" y1="1" x2="0" y2="0">
      for i, (_, color) in stops key i {
        <stop
          offset={F64(i) / F64(stops.size - 1)}
          stop-color="rgb({color >> 16} {(color >> 8) & 255} {color & 255})"
        />
      }
    </linearGradient>
    <rect class="colors" x="40" y="10" width="8" height="200" rx="4" fill="url(#ironbow)"/>
    for i, (temperature, _) in stops key i {
      if i % 2 == 0 {
        level = 210 - 200 * i / (stops.size - 1)
        <rect class="backing" x="12" y={level - 8} width="26" height="17" rx="4"/>
        <text x="34" y={level + 4}>"{temperature.to_fixed(0)}°"</text>
      }
    }
  </svg>
}
