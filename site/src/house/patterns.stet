// The patterns that both pictures put on a surface, as warmth or as light.
import ../rules/space { Block, Point, Side }

// This is 1 on each of a row of lines, such as the studs in a wall, and 0 between them.
pub fn seam(position: F64, spacing: F64 = 1.0, width: F64 = 1.0) -> F64 {
  fall_off((position.floor_mod(spacing) - spacing / 2.0).abs(), width)
}

// This is 1 at no distance, and eases to 0 at `reach`.
pub fn fall_off(distance: F64, reach: F64) -> F64 {
  left = (1.0 - distance / reach).clamp(0.0, 1.0)
  left * left
}

// How far a place is from the edge of one of a block's sides.
pub fn distance_to_edge(block: Block, side: Side, place: Point) -> F64 {
  x = min(place.x - block.low.x, block.high.x - place.x)
  y = min(place.y - block.low.y, block.high.y - place.y)
  z = min(place.z - block.low.z, block.high.z - place.z)
  match side {
    :east | :west => min(y, z)
    :south | :north => min(x, z)
    :top | :bottom => min(x, y)
  }
}
