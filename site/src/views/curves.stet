// How each material cools, and where a reading falls on its own curve.
import ../play/words { clock, degrees }
import ../rules/cooling { Material, fresh_warmth, story_length, warmth_after }
import ../rules/evidence { Reading }

const left = 36.0
const bottom = 126.0

fn x_of(age: Int) -> F64 { (left + F64(age) * 210.0 / F64(story_length)).round_to(1) }

fn y_of(warmth: Int) -> F64 {
  (bottom - F64(warmth) * 118.0 / F64(fresh_warmth)).round_to(1)
}

fn curve_of(material: Material) -> Text {
  List.filled_by(31, i => "{x_of(i * 20)},{y_of(warmth_after(material, i * 20))}").join(" ")
}

// Each name sits on its own curve, at an age where the curves are far enough apart.
table named_at(material: Material) -> Int {
  :metal   => 170
  :china   => 260
  :plastic => 350
  :wood    => 440
  :cushion => 440
}

pub view Curves(reading: Reading?) {
  chosen = reading?.thing.material

  <svg
    class="curves"
    viewBox="0 0 256 146"
    role="img"
    aria-label="Metal cools fastest, then china, plastic, wood and cushions"
  >
    <path class="axes" d="M{left} 6V{bottom}H{x_of(story_length)}"/>
    for material in Material.all {
      <g
        class="curve"
        class.is-chosen={material == chosen}
        class.is-faint={chosen is not none and material != chosen}
      >
        <polyline points={curve_of(material)}/>
        <text
          x={x_of(named_at(material))}
          y={y_of(warmth_after(material, named_at(material))) + 2.0}
        >
          {material.name}
        </text>
      </g>
    }
    if reading is some(found) and found.period is some(period) {
      <Marker age={period.middle()} warmth={found.warmth}/>
    } else {
      <text class="side" x={left - 4.0} y="12">"+12°"</text>
      <text x={left} y="140">"let go"</text>
      <text class="side" x={x_of(story_length)} y="140">"10 minutes later"</text>
    }
  </svg>
}

view Marker(age: Int, warmth: Int) {
  (x, y) = (x_of(age), y_of(warmth))

  <g class="marker">
    <path d="M{left} {y}H{x}V{bottom}"/>
    <circle cx={x} cy={y} r="3.5"/>
    <text class="side" x={left - 4.0} y={y + 3.0}>"+{degrees(warmth)}"</text>
    <text class="below" x={x} y="140">"about {clock(age)} ago"</text>
  </g>
}
