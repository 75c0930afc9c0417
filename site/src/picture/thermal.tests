import ../heat/resting { resting_temperature }
import ../house/parts { Part }
import ../house/routes { standing_place }
import ../house/shell { floor_material }
import ../house/tracks { footsteps_of }
import ../rules/cooling { warmth_after }
import ../rules/invent { CaseNumber, invent_case }
import ../rules/space { Point }
import ../rules/things { Thing }
import ./camera { Hit, first_hit }
import ./ironbow { color_of }

fn brightness(red: F64, green: F64, blue: F64) -> F64 { 0.3 * red + 0.59 * green + 0.11 * blue }

fn brightness_at(degrees: F64) -> F64 {
  color = color_of(degrees)
  brightness(color.red, color.green, color.blue)
}

test "a warmer surface is a brighter one" {
  for tenths in 90..350 {
    expect brightness_at(F64(tenths) / 10.0) < brightness_at(F64(tenths + 1) / 10.0)
  }
}

test "the middle of a picture of each thing has the color of its temperature" {
  heat = Heat.of(invent_case(5))
  var imager = Imager(heat), frame = Frame(33, 21), pixels = List.filled(33 * 21 * 4, u8(0))
  for thing in Thing.all {
    camera = Camera.aimed(standing_place(thing).at_height(150.0), thing.spot(), 0.6)
    imager.look(edit frame, camera)
    imager.paint(edit pixels, frame, camera)

    hit = first_hit(camera.eye, camera.ahead) else panic("the house has no holes")
    expect hit.part.thing == thing
    degrees = F64(heat.temperature_at(hit.part, hit.side, hit.place)) / 1000.0
    middle = (10 * 33 + 16) * 4
    shown = brightness(F64(pixels[middle]), F64(pixels[middle + 1]), F64(pixels[middle + 2]))
    expect brightness_at(degrees - 0.2) < shown < brightness_at(degrees + 0.2)
  }
}

// The proof about Heat.within holds inside its block. This shows that no tile strays outside its
// own.
test "every tile in the house holds the temperatures that the whole house gives" {
  set_time_limit(120s)
  heat = Heat.of(invent_case(5))
  var imager = Imager(heat)
  for index, face in faces_of(house) {
    size = cell_size(face)
    for top in 0..tiles_for(face.height / size) {
      for left in 0..tiles_for(face.width / size) {
        imager.shades.clear()
        imager.measure_tile(index, left * 16, top * 16)
        for sample in 0..9 {
          (column, row) = (sample % 3 * 8, sample / 3 * 8)
          across = min(F64(left * 16 + column) * size, face.width)
          place = face.at(across, min(F64(top * 16 + row) * size, face.height))
          degrees = F64(heat.temperature_at(face.part, face.side, place)) / 1000.0
          expect (F64(imager.shades[row * 17 + column]) / 32.0).is_near(degrees, 0.002)
        }
      }
    }
  }
}

// The brightness of one pixel, from a camera that's aimed straight at a place.
fn brightness_seen(edit imager: Imager, eye: Point, place: Point) -> F64 {
  var frame = Frame(1, 1), pixel = List.filled(4, u8(0))
  camera = Camera.aimed(eye, place, 0.6)
  imager.look(edit frame, camera)
  imager.paint(edit pixel, frame, camera)
  brightness(F64(pixel[0]), F64(pixel[1]), F64(pixel[2]))
}

fn unmarked_degrees(heat: Heat, hit: Hit) -> F64 {
  from_sources = heat.sources.sum(it => it.warmth_at(hit.place))
  F64(resting_temperature(hit.part, hit.side, hit.place) + from_sources) / 1000.0
}

// A floor is sampled every 1.6 centimeters, and blended in between. That shows where the edge of
// one footprint crosses another.
fn blended_degrees(heat: Heat, floor: Part, place: Point) -> F64 {
  cells = (place - floor.block.low) / 1.6
  var degrees = 0.0
  for x in [cells.x.floor(), cells.x.floor() + 1.0] {
    for y in [cells.y.floor(), cells.y.floor() + 1.0] {
      corner = (floor.block.low + Point { x, y } * 1.6).at_height(place.z)
      inside = Block.between(corner, floor.block.high).low
      weight = (1.0 - (x - cells.x).abs()) * (1.0 - (y - cells.y).abs())
      degrees += weight * F64(heat.temperature_at(floor, :top, inside)) / 1000.0
    }
  }

  degrees
}

test "each footprint is on bare floor, and has the color of its temperature" {
  set_time_limit(120s)
  case = invent_case(each(1..=5))
  heat = Heat.of(case)
  var imager = Imager(heat)
  for step in footsteps_of(case) {
    eye = step.place + Point { x: 0.01, z: 140.0 }
    hit = first_hit(eye, step.place - eye) else panic("the house has no holes")
    expect hit.part.layer == :floor
    degrees = blended_degrees(heat, hit.part, hit.place)

    // A color is rounded down to a shade, which is 1/32°, and then to whole bytes.
    shown = brightness_seen(edit imager, eye, step.place)
    expect brightness_at(degrees - 0.04) - 1.0 < shown <= brightness_at(degrees + 0.001)

    // Even a paw, which is hardly larger than a cell, keeps over half of its warmth.
    left = warmth_after(floor_material(step.place), step.age) / 4
    expect degrees > unmarked_degrees(heat, hit) + F64(left) / 1000.0 / 2.0
  }
}

// The dial's print and the true alibis' are among these, and so is whatever exposes the lie.
test "each print of 1° or more stands out in the picture" (number: CaseNumber) {
  set_time_limit(120s)
  case = invent_case(number)
  heat = Heat.of(case)
  var imager = Imager(heat)
  for touch in case.evening.touches.filter(it => it.is_visible()) {
    (eye, spot) = (standing_place(touch.thing).at_height(150.0), touch.thing.spot())
    hit = first_hit(eye, spot - eye) else panic("the house has no holes")
    expect brightness_seen(edit imager, eye, spot)
      > brightness_at(unmarked_degrees(heat, hit) + 0.8)
  }
}
