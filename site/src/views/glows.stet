// The heat, laid over the replay, so that the prints can be watched as they're left and as they
// fade.
import browser
import ../heat/resting { air }
import ../picture/ironbow { byte_of, color_of }
import ../play/playback { Glow }
import ../rules/cooling { degree, fresh_warmth }
import ../rules/sources { Quirk, quirk_source }
import ./backdrop
import ./occupants { Pen, disc }
import ./replay_frame { on_canvas }

// The radius and the opacity of each disc in a glow.
const footprint_rings: List<(F64, F64)> = [(6.0, 1.0)]
const print_rings: List<(F64, F64)> = [(34.0, 0.2), (25.0, 0.35), (16.0, 1.0)]

pub fn draw_heat(pen: Pen, glows: [Glow], quirks: [Quirk]) {
  pen.save()
  pen.global_composite_operation = :source_atop
  pen.fill_style = "#1a0f4d99"
  pen.fill_rect(0, 0, backdrop.width, backdrop.height)
  pen.restore()
  for quirk in quirks { draw_quirk(pen, quirk) }
  for glow in glows { draw_glow(pen, glow) }
}

fn draw_quirk(pen: Pen, quirk: Quirk) {
  source = quirk_source(quirk)
  pen.line_cap = :round
  pen.line_join = :round
  pen.stroke_style = if source.strength > 0 { "#f7791a40" } else { "#6fb0ff40" }
  for share in [1.8, 1.1, 0.5] {
    pen.line_width = source.core * share
    pen.begin_path()
    for end in source.course.flat_map(it => [on_canvas(it.from), on_canvas(it.to)]) {
      pen.line_to(end.x, end.y)
    }

    pen.stroke()
  }
}

fn draw_glow(pen: Pen, glow: Glow) {
  color = color_of(F64(air + glow.warmth) / F64(degree))
  strength = min(F64(glow.warmth) / F64(fresh_warmth) * 5.0, 1.0)
  for (radius, opacity) in if glow.is_footprint { footprint_rings } else { print_rings } {
    paint = "rgb({byte_of(color.red)} {byte_of(color.green)} {byte_of(color.blue)} / {strength * opacity})"
    disc(pen, paint, on_canvas(glow.place), radius, radius * 0.8)
  }
}
