// The six flat faces of each part, which are what gets drawn.
import ../house/parts { Part }
import ../rules/space { Point, Side, up }

// It starts at `origin`, and runs `width` along `across` and `height` along `along`.
pub data Face {
  part: Part,
  side: Side,
  origin: Point,
  across: Point,
  along: Point,
  width: F64,
  height: F64,
}

pub fn faces_of(parts: [Part]) -> List<Face> {
  parts.flat_map(part => Side.all.map(side => face_of(part, side)))
}

pub fn face_of(part: Part, side: Side) -> Face {
  (low, high) = (part.block.low, part.block.high)
  origin = match side {
    :east => Point { ..low, x: high.x }
    :south => Point { ..low, y: high.y }
    :top => Point { ..low, z: high.z }
    else => low
  }

  across = (if side is :east | :west { Side.south } else { Side.east }).outward()
  along = if side is :top | :bottom { Side.south.outward() } else { up }
  Face {
    part,
    side,
    origin,
    across,
    along,
    width: (high - low).dot(across),
    height: (high - low).dot(along),
  }
}

pub fn Face.at(self, across: F64, along: F64) -> Point {
  @origin + @across * across + @along * along
}

pub fn Face.corners(self) -> List<Point> {
  [@origin, @at(@width, 0.0), @at(@width, @height), @at(0.0, @height)]
}

// How far in front of the face a place is. It can't be seen from anywhere that's not above zero.
pub fn Face.clearance(self, place: Point) -> F64 { (place - @origin).dot(@side.outward()) }
