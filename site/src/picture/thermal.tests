import ../house/routes { standing_place }
import ../rules/invent { invent_case }
import ../rules/things { Thing }
import ./camera { first_hit }
import ./ironbow { color_of }

fn brightness(red: F64, green: F64, blue: F64) -> F64 { 0.3 * red + 0.59 * green + 0.11 * blue }

fn brightness_at(degrees: F64) -> F64 {
  color = color_of(degrees)
  brightness(color.red, color.green, color.blue)
}

test "a warmer surface is a brighter one" {
  for tenths in 90..350 {
    expect brightness_at(F64(tenths) / 10.0) < brightness_at(F64(tenths + 1) / 10.0)
  }
}

test "the middle of a picture of each thing has the color of its temperature" {
  heat = Heat.of(invent_case(5))
  var imager = Imager(heat), frame = Frame(33, 21), pixels = List.filled(33 * 21 * 4, u8(0))
  for thing in Thing.all {
    camera = Camera.aimed(standing_place(thing).at_height(150.0), thing.spot(), 0.6)
    imager.look(edit frame, camera)
    imager.paint(edit pixels, frame, camera)

    hit = first_hit(camera.eye, camera.ahead) else panic("the house has no holes")
    expect hit.part.thing == thing
    degrees = F64(heat.temperature_at(hit.part, hit.side, hit.place)) / 1000.0
    middle = (10 * 33 + 16) * 4
    shown = brightness(F64(pixels[middle]), F64(pixels[middle + 1]), F64(pixels[middle + 2]))
    expect brightness_at(degrees - 0.2) < shown < brightness_at(degrees + 0.2)
  }
}
