// The temperature of a surface that nothing is warming. It's never above the air's, so it can't be
// mistaken for a trace, but it varies enough to make out the shape of a room.
import ../house/parts { Part }
import ../house/patterns { distance_to_edge, fall_off, seam }
import ../rules/cooling { degree }
import ../rules/rooms { ceiling_height, room_block_at }
import ../rules/space { Point, Side }

pub const air = 18 * degree

pub fn resting_temperature(part: Part, side: Side, place: Point) -> Int {
  claim result <= air

  // Warm air rises, so the floor is the coldest level of a room.
  low_down = (F64(ceiling_height) - place.z) * 2.0
  chill = F64(part.finish.chill) + side_chill(side) + low_down + local_chill(part, side, place)
  air - chill.to_int_clamped(0, 10 * degree)
}

table side_chill(side: Side) -> F64 {
  :top             => 0.0
  :south or :north => 250.0
  :east or :west   => 550.0
  :bottom          => 400.0
}

// An outer wall shows its studs, a floor shows its joints, and furniture is coldest at its edges.
fn local_chill(part: Part, side: Side, place: Point) -> F64 {
  joints = match part.finish {
    :inner_wall | :ceiling => 0.0
    :outer_wall => seam(place.x + place.y, spacing: 60.0, width: 9.0) * 300.0
    :boards => seam(place.y, spacing: 18.0, width: 2.0) * 200.0
    :tiles => max(grout(place.x), grout(place.y)) * 250.0
    else => return fall_off(distance_to_edge(part.block, side, place), 3.0) * 550.0
  }

  joints + corner_chill(side, place)
}

fn grout(position: F64) -> F64 { seam(position, spacing: 30.0, width: 2.0) }

// The air hardly moves in the corners of a room.
fn corner_chill(side: Side, place: Point) -> F64 {
  room = room_block_at(place) else return 0.0
  fall_off(distance_to_edge(room, side, place), 50.0) * 700.0
}
