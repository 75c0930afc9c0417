// The residents and the cat, as they're drawn in the replay. Each is drawn in centimeters, from the
// point where it meets the floor or its seat.
import browser
import math { tau }
import ../house/tracks { Pose }
import ../rules/household { Resident }
import ../rules/space { Point, toward }
import ./looks { Looks, hair_paths, looks_of }

pub type Pen = CanvasRenderingContext2D

const outline = "#2a1c18"
const fur = "#e08a35"
const dark_fur = "#b8651f"

pub fn is_seated(pose: Pose) -> Bool { pose.doing is :touching(thing) and thing.is_seat() }

// `reach` is where the hand goes if they're touching something, and `phase` swings the limbs.
pub fn draw_occupant(pen: Pen, pose: Pose, reach: Point?, phase: F64) {
  pen.line_cap = :round
  swing = if pose.doing == :walking { phase.sin() } else { 0.0 }
  disc(pen, "#00000040", Point {}, 22.0, 11.0)
  match pose.who {
    :person(resident) => draw_person(pen, resident, pose, reach, swing)
    :cat if is_seated(pose) => draw_sleeping_cat(pen)
    :cat => draw_walking_cat(pen, if pose.bearing.cos() < 0.0 { -1.0 } else { 1.0 }, swing)
  }
}

fn draw_person(pen: Pen, resident: Resident, pose: Pose, reach: Point?, swing: F64) {
  looks = looks_of(resident)
  facing = toward(pose.bearing)
  height = F64(resident.height)
  hips = Point { y: if is_seated(pose) { -8.0 } else { -height * 0.24 } }
  neck = hips + Point { y: -height * 0.24 }

  for side in [-1.0, 1.0] {
    hip = hips + Point { x: side * 7.0 }
    if is_seated(pose) {
      knee = hip + Point { x: facing.x * 26.0, y: facing.y * 18.0 + 4.0 }
      limb(pen, looks.legs, 12.0, [hip, knee, knee + Point { y: height * 0.13 }])
    } else {
      limb(pen, looks.legs, 12.0, [hip, Point { x: hip.x } + facing * (swing * side * 13.0)])
    }
  }

  for side in [-1.0, 1.0] {
    shoulder = neck + Point { x: side * 14.0, y: 6.0 }
    resting = hips + Point { x: side * 20.0 } - facing * (swing * side * 10.0)
    hand = if reach is some(spot) and (spot.x >= 0.0) == (side > 0.0) { spot } else { resting }
    limb(pen, looks.top, 9.0, [shoulder, hand])
    disc(pen, looks.skin, hand, 5.5, 5.5)
  }

  limb(pen, looks.top, 29.0, [hips + Point { y: -6.0 }, neck + Point { y: 10.0 }])
  draw_head(pen, looks, neck + Point { y: -17.0 }, facing)
}

// This is the head from their portrait, at a larger scale.
fn draw_head(pen: Pen, looks: Looks, middle: Point, facing: Point) {
  (behind, in_front) = hair_paths(looks.hairdo)
  is_turned_away = facing.y < -0.5
  pen.save()
  pen.translate(middle.x, middle.y)
  pen.scale(1.7, 1.7)
  pen.fill_style = looks.hair
  pen.fill(Path2D(behind))
  disc(pen, if is_turned_away { looks.hair } else { looks.skin }, Point {}, 10.0, 10.0)
  pen.fill_style = looks.hair
  pen.fill(Path2D(in_front))
  if not is_turned_away {
    for side in [-3.6, 3.6] {
      disc(pen, outline, Point { x: side + facing.x * 2.5 }, 1.3, 1.3)
    }
  } else if looks.hairdo == :fringe {
    disc(pen, looks.skin, Point { y: -4.5 }, 6.5, 5.5)
  }

  pen.restore()
}

fn draw_sleeping_cat(pen: Pen) {
  disc(pen, fur, Point { y: -7.0 }, 20.0, 13.0)
  limb(pen, dark_fur, 6.0, [
    Point { x: 18.0, y: -4.0 },
    Point { x: 12.0, y: 6.0 },
    Point { x: -4.0, y: 7.0 },
  ])
  draw_cat_head(pen, Point { x: -14.0, y: -6.0 })
}

fn draw_walking_cat(pen: Pen, way: F64, swing: F64) {
  for i, x in [-13.0, -8.0, 8.0, 13.0] {
    stride = if i % 2 == 0 { swing } else { -swing }
    limb(pen, fur, 4.5, [Point { x, y: -14.0 }, Point { x: x + stride * 5.0 }])
  }

  limb(pen, fur, 15.0, [Point { x: -11.0, y: -17.0 }, Point { x: 11.0, y: -17.0 }])
  limb(pen, dark_fur, 5.0, [Point { x: way * -17.0, y: -20.0 }, Point { x: way * -24.0, y: -42.0 }])
  draw_cat_head(pen, Point { x: way * 20.0, y: -26.0 })
}

fn draw_cat_head(pen: Pen, middle: Point) {
  for side in [-1.0, 1.0] {
    limb(pen, dark_fur, 5.0, [middle, middle + Point { x: side * 7.0, y: -10.0 }])
  }

  disc(pen, "#f0a352", middle, 10.0, 9.0)
  for side in [-4.0, 4.0] { disc(pen, outline, middle + Point { x: side }, 1.8, 1.0) }
}

fn limb(pen: Pen, color: Str, thickness: F64, joints: [Point]) {
  pen.stroke_style = color
  pen.line_width = thickness
  pen.line_join = :round
  pen.begin_path()
  for joint in joints { pen.line_to(joint.x, joint.y) }
  pen.stroke()
}

pub fn disc(pen: Pen, color: Str, middle: Point, half_width: F64, half_height: F64) {
  pen.fill_style = color
  pen.begin_path()
  pen.ellipse(middle.x, middle.y, half_width, half_height, 0, 0, tau)
  pen.fill()
}
