import ../house/house { house }
import ../house/routes { standing_place }
import ../rules/things { Thing }
import ./camera { first_hit }
import ./faces { faces_of }

test "each pixel is as deep as a ray traced through it" (near: Thing, turn: u8, tilt: u8) {
  eye = standing_place(near).at_height(151.3)
  camera = Camera(eye, F64(turn) / 40.0 + 0.01, F64(tilt) / 170.0 - 1.0, 0.6)
  var frame = Frame(16, 10)
  frame.draw(faces_of(house), camera)
  for pixel, nearness in frame.nearness {
    hit = first_hit(eye, frame.ray(camera, pixel % 16, pixel / 16))
      else panic("the house has no holes")
    expect camera.relative(hit.place).z.is_near(1.0 / nearness, 0.01)
  }
}

test "a place is drawn where its ray leaves the screen" {
  camera = Camera(Point { z: 150.0 }, 0.7, -0.3, 0.6)
  (x, y) = camera.project(camera.eye + camera.ray(0.2, 0.9) * 300.0) else panic("it's in front")
  expect x.is_near(0.2, 1e-9) and y.is_near(0.9, 1e-9)
  expect camera.project(camera.eye - camera.ahead * 10.0) is none
}
