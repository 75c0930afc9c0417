// Points and boxes, in centimeters. x runs east, y runs south, and z runs up from the floor.
import ./rounding { is_beside, near_on_one_axis, no_side_is_longer_than_the_diagonal }

pub data Point { x: F64 = 0.0, y: F64 = 0.0, z: F64 = 0.0 }
pub Point is vector

pub const up = Point { z: 1.0 }

pub fn point(x: Int, y: Int, z: Int = 0) -> Point { Point { x: F64(x), y: F64(y), z: F64(z) } }

pub fn Point.dot(self, other: Point) -> F64 { @x * other.x + @y * other.y + @z * other.z }

pub fn Point.length(self) -> F64 { @dot(self).sqrt() }

pub fn Point.distance_to(self, other: Point) -> F64 { (other - self).length() }

pub fn Point.at_height(self, z: F64) -> Point { Point { ..self, z } }

// The direction along the floor, in radians clockwise from east.
pub fn Point.bearing(self) -> F64 { @y.atan2(@x) }

pub fn toward(bearing: F64) -> Point { Point { x: bearing.cos(), y: bearing.sin() } }

// For someone who faces this way, the direction of their right hand.
pub fn Point.to_the_right(self) -> Point { Point { x: -@y, y: @x } }

// Within 100 meters of the house, rounding errors are far smaller than a centimeter.
pub fn Point.is_nearby(self) -> Bool { @x.abs() <= 1e4 and @y.abs() <= 1e4 and @z.abs() <= 1e4 }

pub data Segment { from: Point, to: Point }

// This is the inner loop of every thermal picture, so it makes no Points along the way.
pub fn Segment.distance_to(self, place: Point) -> F64 {
  claim if @from.is_nearby() and @to.is_nearby() and place.is_nearby() and result <= 1e4 {
    result >= 0.0
      and is_beside(place.x, @from.x, @to.x, result + 0.5)
      and is_beside(place.y, @from.y, @to.y, result + 0.5)
      and is_beside(place.z, @from.z, @to.z, result + 0.5)
  }

  dx = @to.x - @from.x
  dy = @to.y - @from.y
  dz = @to.z - @from.z
  x = place.x - @from.x
  y = place.y - @from.y
  z = place.z - @from.z
  squared = dx * dx + dy * dy + dz * dz
  along = if squared == 0.0 { 0.0 } else { ((x * dx + y * dy + z * dz) / squared).clamp(0.0, 1.0) }
  off_x = x - dx * along
  off_y = y - dy * along
  off_z = z - dz * along
  distance = (off_x * off_x + off_y * off_y + off_z * off_z).sqrt()
  prove if @from.is_nearby() and @to.is_nearby() and place.is_nearby() and distance <= 1e4 {
    is_beside(place.x, @from.x, @to.x, distance + 0.5)
      and is_beside(place.y, @from.y, @to.y, distance + 0.5)
      and is_beside(place.z, @from.z, @to.z, distance + 0.5)
  } by {
    // The nearest point is on the segment, so on each axis it's between the two ends.
    prove 0.0 <= along <= 1.0
    no_side_is_longer_than_the_diagonal(off_x, off_y, off_z)
    near_on_one_axis(place.x, @from.x, @to.x, along, distance)
    near_on_one_axis(place.y, @from.y, @to.y, along, distance)
    near_on_one_axis(place.z, @from.z, @to.z, along, distance)
  }

  distance
}

pub fn segments_through(points: [Point]) -> List<Segment> {
  if points.size == 1 { return [Segment { from: points[0], to: points[0] }] }
  var segments = List<Segment>()
  for i in 1..points.size {
    segments.push(Segment { from: points[i - 1], to: points[i] })
  }

  segments
}

// A side of a box, named for the way that it faces.
pub table Side | x: Int | y: Int | z: Int {
  east         | 1      | 0      | 0
  west         | -1     | 0      | 0
  south        | 0      | 1      | 0
  north        | 0      | -1     | 0
  top          | 0      | 0      | 1
  bottom       | 0      | 0      | -1
}

pub fn Side.outward(self) -> Point { point(@x, @y, @z) }

pub data Block { low: Point, high: Point }

// Takes any two opposite corners.
pub fn Block.between(a: Point, b: Point) -> Block {
  Block {
    low: Point { x: min(a.x, b.x), y: min(a.y, b.y), z: min(a.z, b.z) },
    high: Point { x: max(a.x, b.x), y: max(a.y, b.y), z: max(a.z, b.z) },
  }
}

pub fn Block.center(self) -> Point { (@low + @high) / 2.0 }

pub fn Block.grown(self, margin: F64) -> Block {
  step = Point { x: margin, y: margin, z: margin }
  Block { low: @low - step, high: @high + step }
}

pub fn Block.joined(self, other: Block) -> Block {
  Block { low: Block.between(@low, other.low).low, high: Block.between(@high, other.high).high }
}

pub fn Block.has(self, place: Point) -> Bool {
  @stands_over(place) and @low.z <= place.z <= @high.z
}

pub fn Block.stands_over(self, place: Point) -> Bool {
  @low.x <= place.x <= @high.x and @low.y <= place.y <= @high.y
}

pub fn Block.meets(self, other: Block) -> Bool {
  @low.x <= other.high.x
    and other.low.x <= @high.x
    and @low.y <= other.high.y
    and other.low.y <= @high.y
    and @low.z <= other.high.z
    and other.low.z <= @high.z
}
