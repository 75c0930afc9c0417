// The temperature of a surface that nothing is warming. It's never above the air's, so it can't be
// mistaken for a trace, but it varies enough to make out the shape of a room.
import ../house/parts { Part }
import ../rules/cooling { degree }
import ../rules/rooms { Room, ceiling_height }
import ../rules/space { Block, Point, Side }

pub const air = 18 * degree

pub fn resting_temperature(part: Part, side: Side, place: Point) -> Int {
  claim result <= air

  // Warm air rises, so the floor is the coldest level of a room.
  low_down = (F64(ceiling_height) - place.z) * 2.0
  chill = F64(part.finish.chill) + side_chill(side) + low_down + local_chill(part, side, place)
  air - chill.to_int_clamped(0, 10 * degree)
}

table side_chill(side: Side) -> F64 {
  :top             => 0.0
  :south or :north => 250.0
  :east or :west   => 550.0
  :bottom          => 400.0
}

fn local_chill(part: Part, side: Side, place: Point) -> F64 {
  match part.finish {
    :inner_wall | :ceiling => corner_chill(side, place)
    :outer_wall =>
      corner_chill(side, place) + seam(place.x + place.y, spacing: 60.0, width: 9.0) * 300.0
    :boards => corner_chill(side, place) + seam(place.y, spacing: 18.0, width: 2.0) * 200.0
    :tiles => corner_chill(side, place)
      + max(seam(place.x, spacing: 30.0, width: 2.0), seam(place.y, spacing: 30.0, width: 2.0))
        * 250.0
    else => fall_off(distance_to_edge(part.block, side, place), 3.0) * 550.0
  }
}

// This is 1 on each of a row of lines, such as the studs in a wall, and 0 between them.
pub fn seam(position: F64, spacing: F64 = 1.0, width: F64 = 1.0) -> F64 {
  fall_off((position.floor_mod(spacing) - spacing / 2.0).abs(), width)
}

pub fn fall_off(distance: F64, reach: F64) -> F64 {
  left = (1.0 - distance / reach).clamp(0.0, 1.0)
  left * left
}

const room_blocks: List<Block> = Room.all.map(room => room.block())

// The air hardly moves in the corners of a room.
fn corner_chill(side: Side, place: Point) -> F64 {
  for block in room_blocks {
    if block.stands_over(place) {
      return fall_off(distance_to_edge(block, side, place), 50.0) * 700.0
    }
  }

  0.0
}

// How far a place is from the edge of one of a block's sides.
pub fn distance_to_edge(block: Block, side: Side, place: Point) -> F64 {
  x = min(place.x - block.low.x, block.high.x - place.x)
  y = min(place.y - block.low.y, block.high.y - place.y)
  z = min(place.z - block.low.z, block.high.z - place.z)
  match side {
    :east | :west => min(y, z)
    :south | :north => min(x, z)
    :top | :bottom => min(x, y)
  }
}
