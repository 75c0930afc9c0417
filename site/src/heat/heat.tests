import ../house/house { house, touched_part }
import ../rules/evidence { reading_of }
import ../rules/examples { dads_evening }
import ../rules/invent { CaseNumber, invent_case, last_case }
import ../rules/space { point }
import ../rules/things { Thing, site_of }

fn dads_heat() -> Heat { Heat.of(Case.of(dads_evening()) else panic("it's fair")) }

fn excess_on(heat: Heat, thing: Thing, offset: Point = Point {}) -> Int {
  (part, side, place) = (touched_part(thing), site_of(thing).side, thing.spot() + offset)
  heat.temperature_at(part, side, place) - resting_temperature(part, side, place)
}

test "the notebook's reading of each thing is the warmth that's on its surface" (
  number: CaseNumber,
) {
  case = invent_case(number)
  heat = Heat.of(case)
  for thing in Thing.all {
    fixtures = Fixture.all.sum(it => fixture_source(it).warmth_at(thing.spot()))
    expect excess_on(heat, thing) - fixtures == reading_of(case.evening, thing, []).warmth
  }
}

test "a handprint is only as large as a hand, and an untouched thing is at rest" {
  heat = dads_heat()

  // The piano is wood, and was let go 300 seconds ago: 12 × 0.9967^300 is 4.45, less the rounding.
  expect 4300 < excess_on(heat, :piano) < 4450
  expect excess_on(heat, :piano, offset: point(30, 0)) == 0
  expect excess_on(heat, :wardrobe) == 0
}

test "a quirk is only there in the cases that have it" {
  expect excess_on(dads_heat(), :bed) == 0
  expect dads_heat().sources.has(quirk_source(:flue))
}

test "looking at only what's near gives the same temperature" (x: u8, y: u8) {
  place = point(Int(x) * 4, 380 + Int(y) / 2)
  floor =
    house.first_where(it => it.layer == :floor and it.block.has(place)) else panic("it's indoors")
  heat = dads_heat()
  near = heat.within(Block.between(place, place))
  expect near.temperature_at(floor, :top, place) == heat.temperature_at(floor, :top, place)
}

// Mark.of panics at an outline that misses its own spot, so this also shows that no case has one.
test "in every case, each footprint is on a floor that nothing stands on" {
  set_time_limit(120s)
  for mark in Heat.of(invent_case(each(1..=last_case))).marks {
    :step(step) = mark.cause else continue
    expect house.any(it => it.layer == :floor and it.block.has(step.place))
    expect not house.any(it => it.layer != :floor and it.block.has(step.place.at_height(1.5)))
  }
}
