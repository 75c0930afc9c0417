import ./things { Thing }

test "a source is strongest on its course, and gone at its reach" {
  pipe = source(8, 10, 50, [point(0, 0), point(100, 0)])
  expect pipe.warmth_at(point(40, 0)) == 8000
  expect pipe.warmth_at(point(40, 10)) == 3840
  expect pipe.warmth_at(point(40, 50)) == 0
}

test "the boiler is felt through the wall, in the bathroom" {
  expect fixture_source(:boiler).warmth_at(point(466, 280, 160)) > 5 * degree
}

test "a source is felt only inside its bounds" (quirk: Quirk, x: u8, y: u8, z: u8) {
  place = point(Int(x) * 5, Int(y) * 4, z)
  quirky = quirk_source(quirk)
  expect quirky.warmth_at(place) == 0 or quirky.bounds().has(place)
}

test "no quirk or fixture reaches the thermostat" {
  expect Quirk.all.all(it => quirk_source(it).warmth_at(Thing.dial.spot()) == 0)
  expect Fixture.all.all(it => fixture_source(it).warmth_at(Thing.dial.spot()) == 0)
}

test "a bent source is felt beside each of its legs, and not across the corner" {
  draft = source(-8, 10, 50, [point(0, 0), point(200, 0), point(200, 200), point(200, 200, 200)])
  beside = [point(40, 10), point(210, 100), point(200, 210, 100)]
  expect beside.map(it => draft.warmth_at(it)) == [-3840, -3840, -3840]
  expect draft.warmth_at(point(100, 100)) == 0
}

// The claims confine a source to its own reach, so this says what that may be.
test "every source lies in the house, and is gone within a meter and a half" {
  indoors = Block.between(point(0, 0), point(1200, 960, 250))
  for felt in Fixture.all.map(fixture_source) + Quirk.all.map(quirk_source) {
    expect felt.reach <= 150.0
    expect felt.course.all(it => indoors.has(it.from) and indoors.has(it.to))
  }
}
