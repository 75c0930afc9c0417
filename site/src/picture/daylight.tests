import ../house/cutaway { cutaway }
import ../rules/things { Thing }

fn color_of(pixels: [u8], place: Point) -> List<u8> {
  (x, y) = overhead.project(place) else panic("the whole house is in front of the camera")
  pixel = (y * 200.0).to_int_clamped() * 320 + (x * 320.0).to_int_clamped()
  pixels[pixel * 4..pixel * 4 + 4].list()
}

test "the whole house is in the picture" {
  for part in cutaway() {
    for corner in [part.block.low, part.block.high] {
      expect overhead.project(corner) is some((x, y)) and 0.0 < x < 1.0 and 0.0 < y < 1.0
    }
  }
}

test "the bed is yellow, the sofa is teal, and the garden is left clear" {
  pixels = daylight(cutaway(), 320, 200)
  (bed, sofa) = (color_of(pixels, Thing.bed.spot()), color_of(pixels, Thing.sofa.spot()))
  expect bed[0] > 180 and bed[2] < 90
  expect sofa[0] < 80 and sofa[2] > 100
  expect color_of(pixels, point(-120, 400))[3] == 0
}
