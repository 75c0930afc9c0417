// Works out which face each pixel shows, and how near it is. Coloring the pixels is left to the
// thermal picture and to the one in ordinary light.
import ../rules/space { Point }
import ./camera { Camera }
import ./faces { Face }

// Whatever is closer to the eye than this is cut away.
const nearest_depth = 2.0

// Where two faces lie in one plane, this keeps rounding from mixing them.
const tie_margin = 1e-10

pub const nothing = -1

// With a known range, sums of these are plain JavaScript numbers, which is much faster.
pub type Pixels = Int where 0 <= it <= 4096

// `shown` is an index into the faces, or `nothing`. `nearness` is 1 / depth, which unlike the depth
// changes evenly across a flat face.
pub data Frame { width: Pixels, height: Pixels, shown: List<i32>, nearness: List<F64> }

pub fn Frame.new(width: Pixels, height: Pixels) -> Frame {
  Frame {
    width,
    height,
    shown: List.filled(width * height, i32(nothing)),
    nearness: List.filled(width * height, 0.0),
  }
}

pub fn Frame.draw(edit self, faces: [Face], camera: Camera) {
  @shown.fill(i32(nothing))
  @nearness.fill(0.0)
  for index, face in faces {
    if face.clearance(camera.eye) > 0.0 { @draw_face(face, i32(index), camera) }
  }
}

// The line of sight through the middle of a pixel.
pub fn Frame.ray(self, camera: Camera, column: Int, row: Int) -> Point {
  camera.ray((F64(column) + 0.5) / F64(@width), (F64(row) + 0.5) / F64(@height))
}

// The first column after this one that shows something else.
pub fn Frame.end_of_run(self, column: Pixels, row: Pixels) -> Pixels {
  start = row * @width
  var end: Pixels = column + 1
  while end < @width and @shown[start + end] == @shown[start + column] { end += 1 }
  end
}

fn Frame.draw_face(edit self, face: Face, index: i32, camera: Camera) {
  outline = in_front(face.corners().map(it => camera.relative(it))).map(it => camera.flatten(it))
  if outline.all(it => it.0 < 0.0) or outline.all(it => it.0 > 1.0) { return }
  top = outline.map(it => it.1).min() else return
  bottom = outline.map(it => it.1).max() else return

  slope = face.side.outward() / -face.clearance(camera.eye)
  at_corner = @ray(camera, 0, 0).dot(slope)
  per_column = @ray(camera, 1, 0).dot(slope) - at_corner
  per_row = @ray(camera, 0, 1).dot(slope) - at_corner

  for row in pixels_before(top, @height)..pixels_before(bottom, @height) {
    (left, right) = span_of(outline, (F64(row) + 0.5) / F64(@height))
    from = pixels_before(left, @width)
    to = max(from, pixels_before(right, @width))
    (start, end) = (row * @width + from, row * @width + to)
    first = at_corner + per_row * F64(row) + per_column * F64(from)
    fill_span(edit @shown[start..end], edit @nearness[start..end], index, first, per_column)
  }
}

fn fill_span(edit shown: [i32], edit nearness: [F64], face: i32, first: F64, step: F64) {
  require shown.size == nearness.size

  for i in 0..shown.size {
    here = first + step * F64(i)
    if here > nearness[i] + tie_margin {
      nearness[i] = here
      shown[i] = face
    }
  }
}

// How many of the pixels have their middles before this fraction of the screen.
fn pixels_before(fraction: F64, count: Pixels) -> Pixels {
  (fraction * F64(count) + 0.5).floor().to_int_clamped(0, count)
}

// The part of a polygon that's in front of the camera.
fn in_front(corners: [Point]) -> List<Point> {
  var kept = List<Point>()
  for i, from in corners {
    to = corners[(i + 1) % corners.size]
    if from.z >= nearest_depth { kept.push(from) }
    if (from.z >= nearest_depth) != (to.z >= nearest_depth) {
      kept.push(from + (to - from) * ((nearest_depth - from.z) / (to.z - from.z)))
    }
  }

  kept
}

// Where a level line enters and leaves a convex outline.
fn span_of(outline: [(F64, F64)], y: F64) -> (F64, F64) {
  var left = 1.0, right = 0.0
  for i, from in outline {
    to = outline[(i + 1) % outline.size]
    if (from.1 <= y) == (to.1 <= y) { continue }
    x = from.0 + (to.0 - from.0) * (y - from.1) / (to.1 - from.1)
    left = min(left, x)
    right = max(right, x)
  }

  (left, right)
}
