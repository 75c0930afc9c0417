import ../house/house { house, touched_part }
import ../rules/household { Body, Resident, everyone }
import ../rules/space { point, toward }
import ../rules/things { Thing }

fn part_named(name: Str) -> Part {
  house.first_where(it => it.name == name) else panic("it's there")
}

fn step_by(who: Body, place: Point, bearing: F64, age: Age) -> Mark {
  Mark.of(:step(Footstep { who, place, bearing, age }))
}

test "a footprint starts 3° warm, and fades fastest on tiles and slowest on a rug" {
  warmth_on = [("Tiled floor", 300), ("Floorboards", 450), ("Rug", 800)].map(((name, y)) => {
    floor = part_named(name)
    place = point(300, y).at_height(floor.block.high.z)
    [0, 200].map(
      age => Int(step_by(:person(:pip), point(300, y), 0.0, age).warmth_at(floor, place))
    )
  })

  // Over 200 seconds these keep 0.288, 0.516 and 0.726 of their warmth, less the rounding.
  expect warmth_on == [[3000, 850], [3000, 1530], [3000, 2156]]
}

test "a sock leaves a ball and a heel, in line with the walk, and only on the floor" (turn: u8) {
  (place, ahead, floor) = (point(300, 450), toward(F64(turn) / 40.0), part_named("Floorboards"))
  mark = step_by(:person(:juno), place, F64(turn) / 40.0, 0)
  expect mark.warmth_at(floor, place + ahead * 5.0) == 3000
  expect mark.warmth_at(floor, place - ahead * 10.0) == 3000
  expect mark.warmth_at(floor, place + ahead * 13.0) == 0
  expect mark.warmth_at(floor, place + ahead.to_the_right() * 6.0) == 0
  expect mark.warmth_at(part_named("Wall"), place) == 0
}

test "at any age, a slipper is broad and solid, and a sock is narrow, with gaps" (age: Age) {
  (place, floor) = (point(300, 450), part_named("Floorboards"))
  for resident in Resident.all {
    mark = step_by(:person(resident), place, 0.0, age)

    // These are the instep, the two sides of the ball, and the gap behind the toes.
    shares = [(-5.5, -2.0), (2.0, -5.0), (4.0, 5.0), (7.7, -0.5)].map(((x, y)) => {
      spot = place + Point { x, y } * (F64(resident.height) / 170.0)
      F64(mark.warmth_at(floor, spot)) / F64(mark.warmth)
    })

    expect shares.all(it => if resident is :gran | :dad { it == 1.0 } else { it < 0.6 })
  }
}

// The claims only confine a mark to its bounds, so these have to be snug, and cut nothing off.
fn expect_to_fit(mark: Mark, within: F64) {
  (spot, bounds) = (mark.cause.place(), mark.bounds)
  most = Block.between(spot, spot).grown(within)
  expect most.has(bounds.low) and most.has(bounds.high)
  for stroke in mark.strokes {
    for end in [stroke.segment.from, stroke.segment.to] {
      reach = Block.between(end, end).grown(stroke.radius + stroke.blur - 0.001)
      expect bounds.has(reach.low) and bounds.has(reach.high)
    }
  }
}

test "every print that anyone could leave is at its spot, and is no larger than they are" {
  for thing in Thing.all {
    for who in everyone {
      for age in 0..=600 by 50 {
        mark = Mark.of(:touch(Touch { who, thing, age }))
        expect mark.warmth_at(touched_part(thing), thing.spot() + point(0, 0, 1)) == mark.warmth
        expect_to_fit(
          mark,
          within: if thing.is_seat() { 65.0 } else if who == :cat { 25.0 } else { 18.0 },
        )
      }
    }
  }
}

test "a footprint is no larger than a foot" (who: Body, x: u8, y: u8, turn: u8, age: Age) {
  mark = step_by(who, point(Int(x) * 4, Int(y) * 3), F64(turn) / 40.0 - 3.2, age)
  expect_to_fit(mark, within: if who == :cat { 6.0 } else { 18.0 })
}

test "the dial's print is the same whoever left it" {
  prints =
    everyone.filter(it => it != :cat).map(who => touch_shape(Touch { who, thing: :dial, age: 200 }))
  expect prints.all(it => it == prints[0])
}
