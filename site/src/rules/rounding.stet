// Lemmas which show that rounding can't hide a place that's near a segment. None of this is built.
import ./space { Block, Point, Segment }

// Whether a number is no more than `margin` outside the stretch from a to b.
pub spec fn is_beside(n: F64, a: F64, b: F64, margin: F64) -> Bool {
  (a - margin <= n or b - margin <= n) and (n <= a + margin or n <= b + margin)
}

pub proof fn no_side_is_longer_than_the_diagonal(x: F64, y: F64, z: F64) {
  require x.abs() <= 1e5, y.abs() <= 1e5, z.abs() <= 1e5

  spec diagonal = (x * x + y * y + z * z).sqrt()
  claim x.abs() <= diagonal + 0.1 and y.abs() <= diagonal + 0.1 and z.abs() <= diagonal + 0.1
}

pub proof fn near_on_one_axis(n: F64, a: F64, b: F64, along: F64, distance: F64) {
  require n.abs() <= 1e4, a.abs() <= 1e4, b.abs() <= 1e4
  require 0.0 <= along <= 1.0, 0.0 <= distance <= 1e4
  require ((n - a) - (b - a) * along).abs() <= distance + 0.1
  claim is_beside(n, a, b, distance + 0.5)

  spec length = b - a
  prove if length >= 0.0 { -0.001 <= length * along <= length + 0.001 }
  prove if length <= 0.0 { length - 0.001 <= length * along <= 0.001 }
}

pub proof fn a_block_grows_to_hold_what_is_near(
  block: Block,
  segment: Segment,
  place: Point,
  reach: F64,
) {
  require block.low.is_nearby(), block.high.is_nearby(), place.is_nearby()
  require block.has(segment.from), block.has(segment.to)
  require segment.distance_to(place) < reach <= 1e4
  claim block.grown(reach + 1.0).has(place)

  spec distance = segment.distance_to(place)
  within_on_one_axis(
    place.x, segment.from.x, segment.to.x, block.low.x, block.high.x, distance, reach,
  )
  within_on_one_axis(
    place.y, segment.from.y, segment.to.y, block.low.y, block.high.y, distance, reach,
  )
  within_on_one_axis(
    place.z, segment.from.z, segment.to.z, block.low.z, block.high.z, distance, reach,
  )
}

proof fn within_on_one_axis(
  n: F64,
  a: F64,
  b: F64,
  low: F64,
  high: F64,
  distance: F64,
  reach: F64,
) {
  require low.abs() <= 1e4, high.abs() <= 1e4, low <= a <= high, low <= b <= high
  require 0.0 <= distance < reach <= 1e4, is_beside(n, a, b, distance + 0.5)
  claim low - (reach + 1.0) <= n <= high + (reach + 1.0)
}
