// The house in ordinary light, with a lamp on in each room.
import ../house/parts { Part }
import ../house/patterns { distance_to_edge, fall_off, seam }
import ../rules/rooms { house_depth, house_width, room_block_at }
import ../rules/space { Point, point }
import ./camera { Camera }
import ./faces { Face, faces_of }
import ./frame { Frame, Pixels, nothing }
import ./ironbow { Color, byte_of, rgb }

pub const overhead = Camera.aimed(point(600, 2330, 2250), point(600, 468, 60), 1.86)

const cut_edge = rgb(0x4a3a44)
const brick = rgb(0x8a4f42)

// Red, green, blue and alpha for each pixel. Whatever isn't house is left clear.
pub fn daylight(parts: [Part], width: Pixels, height: Pixels) -> List<u8> {
  faces = faces_of(parts)
  shadows = floor_shadows(parts)
  var frame = Frame(width, height), pixels = List.filled(width * height * 4, u8(0))
  frame.draw(faces, overhead)
  for row in 0..height {
    first = frame.ray(overhead, 0, row)
    step = frame.ray(overhead, 1, row) - first
    for column in 0..width {
      pixel = row * width + column
      if frame.shown[pixel] == i32(nothing) { continue }
      place = overhead.eye + (first + step * F64(column)) / frame.nearness[pixel]
      color = color_at(faces[Int(frame.shown[pixel])], place, shadows)
      pixels[pixel * 4] = byte_of(color.red)
      pixels[pixel * 4 + 1] = byte_of(color.green)
      pixels[pixel * 4 + 2] = byte_of(color.blue)
      pixels[pixel * 4 + 3] = 255
    }
  }

  pixels
}

fn color_at(face: Face, place: Point, shadows: [F32]) -> Color {
  if face.side == :top and face.part.finish is :inner_wall | :outer_wall { return cut_edge }
  if place.y > F64(house_depth) { return brick * (0.6 + place.z / 250.0) }
  shadow = if face.part.layer == :floor { F64(shadows[shadow_cell(place.x, place.y)]) } else { 1.0 }
  light = lamplight(face, place) * shadow * grain(face, place)
  color = rgb(face.part.finish.color) * light

  // Lamplight is yellow, and what it misses is left to the blue of the evening.
  Color { ..color, blue: color.blue * (1.16 - 0.24 * light) }
}

fn lamplight(face: Face, place: Point) -> F64 {
  fill = if face.side == :top { 0.62 } else if face.side == :south { 0.55 } else { 0.47 }
  room = room_block_at(place) else return fill
  to_lamp = room.center().at_height(260.0) - place
  distance = to_lamp.length()
  facing = max(to_lamp.dot(face.side.outward()) / distance, 0.0)
  fill + 0.62 * facing / (1.0 + distance * distance / 250_000.0)
}

// What keeps a large surface from looking flat.
fn grain(face: Face, place: Point) -> F64 {
  edge = distance_to_edge(face.part.block, face.side, place)
  match face.part.finish {
    :boards => {
      plank = (place.y / 18.0 + 0.5).floor()
      0.96 + 0.04 * (plank * 2.4).sin() - 0.25 * seam(place.y, spacing: 18.0, width: 1.6)
    }
    :tiles => {
      tile = (place.x / 30.0 + 0.5).floor() + (place.y / 30.0 + 0.5).floor()
      if tile.floor_mod(2.0) == 0.0 { 1.0 } else { 0.86 }
    }
    :rug => if 8.0 < edge < 14.0 or 24.0 < edge < 27.0 { 1.4 } else { 1.0 }
    :inner_wall | :outer_wall => 1.0 - 0.25 * fall_off(place.z, 50.0)
    else => 1.0 - 0.22 * fall_off(edge, 3.0)
  }
}

const shadow_reach = 30.0
const shadow_columns = house_width / 2

// The floor's shadows are kept for cells two centimeters square.
fn shadow_cell(x: F64, y: F64) -> Int {
  row = (y / 2.0).to_int_clamped(0, house_depth / 2 - 1)
  row * shadow_columns + (x / 2.0).to_int_clamped(0, shadow_columns - 1)
}

// How much light reaches each cell, which is less under and beside anything that stands there.
fn floor_shadows(parts: [Part]) -> List<F32> {
  var light = List.filled(shadow_columns * house_depth / 2, F32(1.0))
  for part in parts {
    if part.layer == :floor or part.block.low.z > 80.0 { continue }
    (low, high) = (part.block.low, part.block.high)
    for y in whole(low.y - shadow_reach)..whole(high.y + shadow_reach) by 2 {
      for x in whole(low.x - shadow_reach)..whole(high.x + shadow_reach) by 2 {
        away = (F64(x) - F64(x).clamp(low.x, high.x)).hypot(F64(y) - F64(y).clamp(low.y, high.y))
        cell = shadow_cell(F64(x), F64(y))
        light[cell] = min(light[cell], F32(1.0 - 0.38 * fall_off(away, shadow_reach)))
      }
    }
  }

  light
}

fn whole(distance: F64) -> Int { distance.to_int_clamped(0, house_width) }
