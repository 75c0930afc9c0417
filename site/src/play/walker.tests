import ../house/house { house }

test "an errand ends at the room's vantage, from any other" (from: Room, to: Room) {
  var walker = Walker()
  walker.go_to_room(from)
  walker.finish_errand()
  walker.go_to_room(to)
  for _ in 0..300 { walker.run_errand(1.0 / 50.0) }
  expect not walker.is_on_errand() and walker.room() == to
  expect walker.place == vantage_of(to).place and walker.gaze == vantage_of(to).gaze
}

// A cell is 10 centimeters square, and she stops in the middle of one.
test "sent anywhere on the floor, she ends up in that room, and on the spot if there's space" {
  set_time_limit(120s)
  var walker = Walker(), astray = List<(Int, Int)>()
  for x in 7..1200 by 16 {
    for y in 7..960 by 16 {
      place = point(x, y)
      walker.go_to(place)
      walker.finish_errand()
      is_near_enough = not can_stand_at(place) or walker.place.distance_to(place) < 7.1
      if walker.room() != room_at(place) or not is_near_enough { astray.push((x, y)) }
    }
  }

  expect (astray.size, astray.first()) == (0, none)
}

test "she walks the way that she faces, and slides along a wall" {
  var walker = Walker { place: point(105, 475), gaze: Gaze { bearing: 0.0, pitch: 0.0 } }
  for _ in 0..20 { walker.steer(Steering { forward: 1.0 }, 0.05) }
  expect walker.place.distance_to(point(315, 475)) < 0.01
  for _ in 0..40 { walker.steer(Steering { forward: 1.0, right: 1.0 }, 0.05) }
  expect walker.place.x > 600.0 and 520.0 < walker.place.y < 540.0
}

test "however she wanders, her eyes are never inside anything" (turns: List<i8>) {
  var walker = Walker()
  for turn in turns {
    walker.look(F64(turn) / 20.0, 0.0)
    for _ in 0..30 { walker.steer(Steering { forward: 1.0 }, 0.05) }
    expect not house.any(part => part.block.grown(5.0).has(walker.camera().eye))
  }
}

test "looking round ends an errand" {
  var walker = Walker()
  walker.go_to_room(:study)
  walker.look(0.1, 0.0)
  expect not walker.is_on_errand()
}
