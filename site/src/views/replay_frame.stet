// One moment of the replay: the lit house, whoever is in it, and the bang.
import browser
import math { tau }
import ../house/cutaway { cutaway }
import ../house/parts { Part }
import ../house/tracks { Pose }
import ../picture/daylight { overhead }
import ../picture/faces { faces_of }
import ../play/playback { is_banging }
import ../rules/space { Point, point, toward }
import ../rules/things { Thing }
import ./backdrop
import ./occupants { Pen, draw_occupant, is_seated }

const boiler = point(440, 250, 215)

// Only these can stand in front of someone.
const uprights: List<Part> = cutaway().filter(part => part.layer != :floor)

pub fn on_canvas(place: Point) -> Point {
  (x, y) = overhead.flatten(overhead.relative(place))
  Point { x: x * F64(backdrop.width), y: y * F64(backdrop.height) }
}

pub fn draw_house(pen: Pen) {
  pen.clear_rect(0, 0, backdrop.width, backdrop.height)
  pen.draw_image(backdrop.lit_house(), 0, 0)
}

// `house` is the picture of the house, as paint for whatever hides part of someone. Without it,
// they show through the furniture.
pub fn draw_household(pen: Pen, house: CanvasPattern?, poses: [Pose], age: F64, bang: Int) {
  present = poses.filter(pose => pose.doing != :gone).sorted_by(pose => pose.place.y.ordered_bits())
  for pose in present {
    draw_in_place(pen, pose, age, if is_banging(age, bang) { F64(bang) - age } else { 0.0 })
    if house is some(paint) { cover(pen, paint, pose) }
  }

  draw_tag(pen, if age > F64(bang) { "18°" } else { "26°" }, Thing.dial.spot() + point(-48, 0, 40))
  if is_banging(age, bang) { draw_bang(pen, F64(bang) - age) }
}

fn draw_in_place(pen: Pen, pose: Pose, age: F64, since_bang: F64) {
  feet = on_canvas(pose.place)
  scale = on_canvas(pose.place + point(1, 0)).x - feet.x
  jump = max(0.0, since_bang * (1.2 - since_bang)) * 70.0
  reach = if pose.doing is :touching(thing) and not is_seated(pose) {
    some((on_canvas(thing.spot()) - feet) / scale)
  } else {
    none
  }

  pen.save()
  pen.translate(feet.x, feet.y - jump)
  pen.scale(scale, scale)
  draw_occupant(pen, pose, reach, age * 3.5)
  pen.restore()
}

// Paints the furniture that's just in front of someone again, over them.
fn cover(pen: Pen, house: CanvasPattern, pose: Pose) {
  in_front = uprights.filter(part => {
    (low, high) = (part.block.low, part.block.high)
    10.0 < low.y - pose.place.y < 170.0
      and low.x - 60.0 < pose.place.x < high.x + 60.0
      and not (pose.doing is :touching(thing) and part.thing == thing)
  })

  pen.fill_style = house
  for face in faces_of(in_front).filter(it => it.clearance(overhead.eye) > 0.0) {
    trace_outline(pen, face.corners().map(on_canvas))
    pen.fill()
  }
}

fn trace_outline(pen: Pen, corners: [Point]) {
  pen.begin_path()
  for corner in corners { pen.line_to(corner.x, corner.y) }
}

fn draw_tag(pen: Pen, text: Str, place: Point) {
  middle = on_canvas(place)
  pen.fill_style = "#0d0a1ad0"
  pen.begin_path()
  pen.round_rect(middle.x - 30.0, middle.y - 18.0, 60, 36, 10)
  pen.fill()
  write(pen, text, middle, "#feb914", 24)
}

fn draw_bang(pen: Pen, seconds: F64) {
  middle = on_canvas(boiler) + Point { x: 40.0, y: -50.0 }
  size = 70.0 + min(seconds * 60.0, 30.0)
  spikes = List.filled_by(22, i => {
    way = toward(F64(i) * tau / 22.0) * (if i % 2 == 0 { size } else { size * 0.65 })
    middle + Point { x: way.x * 1.35, y: way.y * 0.85 }
  })

  pen.fill_style = "#e04553"
  trace_outline(pen, spikes)
  pen.fill()
  write(pen, "BANG", middle, "#fff6c8", 46)
}

fn write(pen: Pen, text: Str, middle: Point, color: Str, size: Int) {
  pen.font = "700 {size}px system-ui, sans-serif"
  pen.text_align = :center
  pen.text_baseline = :middle
  pen.fill_style = color
  pen.fill_text(text, middle.x, middle.y + 1.0)
}
