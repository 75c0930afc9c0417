test "there's room to stand within reach of every thing" {
  for thing in Thing.all {
    expect standing_place(thing).distance_to(thing.spot().at_height(0.0)) < 95.0
  }
}

test "nobody can stand in a wall, on the bed or outside" {
  expect can_stand_at(point(300, 380))
  expect not [point(420, 380), point(990, 150), point(-50, 470)].any(can_stand_at)
}

test "a route never passes through a wall or the furniture" (from: Thing, to: Thing) {
  corners = route(standing_place(from), standing_place(to))
  expect corners.first() == standing_place(from) and corners.last() == standing_place(to)
  for step in 0..200 {
    (place, _) = along(corners, length_of(corners) * F64(step) / 200.0)
    expect [20.0, 70.0, 140.0].all(z => not house.any(it => it.block.has(place.at_height(z))))
  }
}

test "a clear walk is one straight line" {
  expect route(point(105, 475), point(905, 475)).size == 2
  expect along([point(0, 0), point(30, 0), point(30, 40)], 50.0).0 == point(30, 20)
}
