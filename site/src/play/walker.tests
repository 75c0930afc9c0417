import ../house/house { house }

test "an errand ends at the room's vantage, from any other" (from: Room, to: Room) {
  var walker = Walker()
  walker.go_to_room(from)
  walker.finish_errand()
  walker.go_to_room(to)
  for _ in 0..300 { walker.run_errand(1.0 / 50.0) }
  expect not walker.is_on_errand() and walker.room() == to
  expect walker.place == vantage_of(to).place and walker.gaze == vantage_of(to).gaze
}

test "she walks the way that she faces, and slides along a wall" {
  var walker = Walker { place: point(105, 475), gaze: Gaze { bearing: 0.0, pitch: 0.0 } }
  for _ in 0..20 { walker.steer(Steering { forward: 1.0 }, 0.05) }
  expect walker.place.distance_to(point(315, 475)) < 0.01
  for _ in 0..40 { walker.steer(Steering { forward: 1.0, right: 1.0 }, 0.05) }
  expect walker.place.x > 600.0 and 520.0 < walker.place.y < 540.0
}

test "however she wanders, her eyes are never inside anything" (turns: List<i8>) {
  var walker = Walker()
  for turn in turns {
    walker.look(F64(turn) / 20.0, 0.0)
    for _ in 0..30 { walker.steer(Steering { forward: 1.0 }, 0.05) }
    expect not house.any(part => part.block.grown(5.0).has(walker.camera().eye))
  }
}

test "looking round ends an errand" {
  var walker = Walker()
  walker.go_to_room(:study)
  walker.look(0.1, 0.0)
  expect not walker.is_on_errand()
}
