test "the distance to a segment is to its nearest point, which may be an end" {
  segment = Segment { from: point(0, 0), to: point(10, 0) }
  expect segment.distance_to(point(5, 3, 4)) == 5.0
  expect segment.distance_to(point(13, 4)) == 5.0
  expect Segment { from: point(1, 1), to: point(1, 1) }.distance_to(point(1, 1, 2)) == 2.0
}

test "someone who faces east has south on their right" {
  expect Side.east.outward().to_the_right() == Side.south.outward()
}

test "a block can be given by any two opposite corners" {
  block = Block.between(point(10, 0, 5), point(0, 10, 0))
  expect block.has(point(5, 5, 5)) and not block.has(point(5, 5, 6))
  expect block.meets(Block.between(point(10, 10), point(20, 20)))
  expect not block.meets(Block.between(point(11, 10), point(20, 20)))
}
