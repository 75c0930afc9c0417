// A pinhole camera. A place on the screen is measured in fractions of its width and its height.
import ../house/house { house }
import ../house/parts { Part }
import ../rules/space { Block, Point, Side, toward, up }

// Every picture is this much wider than it's tall.
pub const aspect = 1.6

// `zoom` is the focal length, in widths of the screen.
pub data Camera { eye: Point, right: Point, down: Point, ahead: Point, zoom: F64 }

pub fn Camera.new(eye: Point, bearing: F64, pitch: F64, zoom: F64) -> Camera {
  level = toward(bearing)
  Camera {
    eye,
    right: level.to_the_right(),
    down: level * pitch.sin() - up * pitch.cos(),
    ahead: level * pitch.cos() + up * pitch.sin(),
    zoom,
  }
}

pub fn Camera.aimed(eye: Point, target: Point, zoom: F64) -> Camera {
  line = target - eye
  Camera(eye, line.bearing(), line.z.atan2(line.at_height(0.0).length()), zoom)
}

// The place as the camera has it: x is to the right, y is down, and z is the depth.
pub fn Camera.relative(self, place: Point) -> Point {
  line = place - @eye
  Point { x: line.dot(@right), y: line.dot(@down), z: line.dot(@ahead) }
}

// This is only meaningful for a depth above zero.
pub fn Camera.flatten(self, relative: Point) -> (F64, F64) {
  (0.5 + relative.x / relative.z * @zoom, 0.5 + relative.y / relative.z * @zoom * aspect)
}

pub fn Camera.project(self, place: Point) -> (F64, F64)? {
  relative = @relative(place)
  if relative.z < 1.0 { none } else { @flatten(relative) }
}

// The line of sight through a place on the screen, scaled to a depth of 1.
pub fn Camera.ray(self, x: F64, y: F64) -> Point {
  @ahead + @right * ((x - 0.5) / @zoom) + @down * ((y - 0.5) / @zoom / aspect)
}

pub data Hit { part: Part, side: Side, place: Point }

// The first surface of the house along a line of sight.
pub fn first_hit(eye: Point, ray: Point) -> Hit? {
  var nearest = F64.infinity(), found: (Int, Side)? = none
  for i, part in house {
    (distance, side) = entry(part.block, eye, ray) else continue
    if distance < nearest { (nearest, found) = (distance, some((i, side))) }
  }

  (index, side) = try found
  Hit { part: house[index], side, place: eye + ray * nearest }
}

// A ray is inside a block while it's between all three pairs of its sides.
fn entry(block: Block, eye: Point, ray: Point) -> (F64, Side)? {
  (x_in, x_out) = crossing(block.low.x - eye.x, block.high.x - eye.x, ray.x)
  (y_in, y_out) = crossing(block.low.y - eye.y, block.high.y - eye.y, ray.y)
  (z_in, z_out) = crossing(block.low.z - eye.z, block.high.z - eye.z, ray.z)
  distance = max(x_in, max(y_in, z_in))
  if distance < 0.0 or distance > min(x_out, min(y_out, z_out)) { return none }
  if distance == x_in {
    return (distance, if ray.x > 0.0 { :west } else { :east })
  }

  if distance == y_in {
    return (distance, if ray.y > 0.0 { :north } else { :south })
  }

  (distance, if ray.z > 0.0 { :bottom } else { :top })
}

fn crossing(low: F64, high: F64, speed: F64) -> (F64, F64) {
  if speed != 0.0 {
    return (min(low / speed, high / speed), max(low / speed, high / speed))
  }

  always = F64.infinity()
  if low <= 0.0 <= high { (-always, always) } else { (always, -always) }
}
