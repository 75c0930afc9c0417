import ./things { Thing }

test "a source is strongest on its course, and gone at its reach" {
  pipe = source(8, 10, 50, [point(0, 0), point(100, 0)])
  expect pipe.warmth_at(point(40, 0)) == 8000
  expect pipe.warmth_at(point(40, 10)) == 3840
  expect pipe.warmth_at(point(40, 50)) == 0
}

test "the boiler is felt through the wall, in the bathroom" {
  expect fixture_source(:boiler).warmth_at(point(466, 280, 160)) > 5 * degree
}

test "a source is felt only inside its bounds" (quirk: Quirk, x: u8, y: u8, z: u8) {
  place = point(Int(x) * 5, Int(y) * 4, z)
  quirky = quirk_source(quirk)
  expect quirky.warmth_at(place) == 0 or quirky.bounds().has(place)
}

test "no quirk or fixture reaches the thermostat" {
  expect Quirk.all.all(it => quirk_source(it).warmth_at(Thing.dial.spot()) == 0)
  expect Fixture.all.all(it => fixture_source(it).warmth_at(Thing.dial.spot()) == 0)
}
