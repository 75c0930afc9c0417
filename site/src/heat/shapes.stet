// The outlines that bodies leave behind, as a few rounded strokes each.
import ../house/tracks { Footstep }
import ../rules/evening { Touch }
import ../rules/household { Body, pair_of }
import ../rules/space { Point, Segment, toward, up }
import ../rules/things { site_of }

// The contact is at its firmest within `radius` of the segment, and tails off over the next `blur`.
pub data Stroke { segment: Segment, radius: F64, blur: F64, firmness: F64 = 1.0 }

fn Stroke.lightly(self) -> Stroke { Stroke { ..self, firmness: 0.75 } }

// A patch of surface to draw on. Its axes are scaled to the size of whoever left the mark.
data Sheet { origin: Point, right: Point, ahead: Point, scale: F64, blur: F64 }

fn Sheet.at(self, place: (F64, F64)) -> Point {
  @origin + (@right * place.0 + @ahead * place.1) * @scale
}

fn Sheet.stroke(self, from: (F64, F64), to: (F64, F64), radius: F64) -> Stroke {
  Stroke { segment: Segment { from: @at(from), to: @at(to) }, radius: radius * @scale, blur: @blur }
}

fn scale_of(who: Body) -> F64 {
  if who is :person(resident) { F64(resident.height) / 170.0 } else { 1.0 }
}

// Heat creeps outward as it fades, so an older mark has softer edges.
fn blur_at(age: Int) -> F64 { 1.3 + F64(age) / 400.0 }

// The touched spot itself is always in full contact.
pub fn touch_shape(touch: Touch) -> List<Stroke> {
  site = site_of(touch.thing)
  facing = site.facing.outward()
  sheet = Sheet {
    origin: site.spot,
    right: facing.to_the_right() * -1.0,
    ahead: if site.side == :top { facing * -1.0 } else { up },
    scale: scale_of(touch.who),
    blur: blur_at(touch.age),
  }

  if touch.who == :cat { return curled_cat(Sheet { ..sheet, blur: sheet.blur * 2.0 }) }
  if touch.thing.is_seat() { return seated(Sheet { ..sheet, blur: sheet.blur * 3.5 }) }
  if touch.thing.is_gripped() { grip(Sheet { ..sheet, scale: 1.0 }) } else { hand(sheet) }
}

fn grip(sheet: Sheet) -> List<Stroke> {
  [Sheet { ..sheet, blur: sheet.blur * 4.0 }.stroke((-2.0, 0.0), (2.0, 0.0), 3.5)]
}

fn hand(sheet: Sheet) -> List<Stroke> {
  [
    sheet.stroke((0.0, -2.5), (0.0, 0.5), 3.4),
    sheet.stroke((-3.5, -2.5), (-9.0, 2.0), 0.5).lightly(),
    sheet.stroke((-2.6, 3.0), (-5.4, 11.5), 0.4).lightly(),
    sheet.stroke((-0.4, 3.5), (-0.8, 13.0), 0.4).lightly(),
    sheet.stroke((1.7, 3.2), (3.8, 12.0), 0.4).lightly(),
    sheet.stroke((3.2, 1.5), (7.6, 8.0), 0.3).lightly(),
  ]
}

fn seated(sheet: Sheet) -> List<Stroke> {
  backrest = Sheet {
    ..sheet,
    origin: sheet.origin + sheet.ahead * 26.0,
    ahead: up,
    blur: sheet.blur * 2.0,
  }

  [
    sheet.stroke((-8.0, 4.0), (8.0, 4.0), 5.0),
    sheet.stroke((-9.0, 4.0), (-11.0, -22.0), 2.5).lightly(),
    sheet.stroke((9.0, 4.0), (11.0, -22.0), 2.5).lightly(),
    backrest.stroke((-10.0, 32.0), (10.0, 32.0), 6.0).lightly(),
    backrest.stroke((-5.0, 20.0), (5.0, 20.0), 6.0).lightly(),
  ]
}

fn curled_cat(sheet: Sheet) -> List<Stroke> {
  [
    sheet.stroke((0.0, 1.0), (3.0, 1.0), 8.5),
    sheet.stroke((-11.0, -4.0), (-11.0, -4.0), 4.0),
    sheet.stroke((11.0, -2.0), (14.0, -12.0), 0.3).lightly(),
    sheet.stroke((14.0, -12.0), (6.0, -17.0), 0.3).lightly(),
    sheet.stroke((6.0, -17.0), (-6.0, -17.0), 0.3).lightly(),
  ]
}

pub fn step_shape(step: Footstep) -> List<Stroke> {
  ahead = toward(step.bearing)
  sheet = Sheet {
    origin: step.place,
    right: ahead.to_the_right(),
    ahead,
    scale: scale_of(step.who),
    blur: blur_at(step.age),
  }

  :person(resident) = step.who else return paw(Sheet { ..sheet, blur: sheet.blur * 1.5 })
  match pair_of(resident).footwear {
    :slippers => slipper(sheet)
    // Softer edges would run the toes together, and fill in the arch.
    :socks => sock(Sheet { ..sheet, blur: sheet.blur * 0.7 })
  }
}

fn paw(sheet: Sheet) -> List<Stroke> { [sheet.stroke((0.0, 0.0), (0.0, 0.5), 1.2)] }

// One broad sole.
fn slipper(sheet: Sheet) -> List<Stroke> {
  [sheet.stroke((0.0, 0.0), (0.0, 7.0), 5.2), sheet.stroke((0.0, -8.0), (0.0, 0.0), 4.2)]
}

// The foot shows through a sock: its ball, the outer edge of its arch, its heel and its toes.
fn sock(sheet: Sheet) -> List<Stroke> {
  [
    sheet.stroke((0.0, 0.0), (-0.5, 3.0), 3.0),
    sheet.stroke((2.6, 1.0), (2.6, -7.0), 0.3).lightly(),
    sheet.stroke((0.5, -10.0), (0.5, -9.5), 2.2),
    sheet.stroke((-2.5, 10.5), (-2.5, 11.0), 1.4),
    sheet.stroke((1.8, 10.2), (4.4, 7.4), 0.7),
  ]
}
