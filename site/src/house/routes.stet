// Where there's room to stand, and how to get there. The floor is cut into square cells.
import ../rules/rooms { house_depth, house_width, room_at }
import ../rules/space { Block, Point, point }
import ../rules/things { Thing, site_of }
import ./house { house }

const cell_size = 10
const columns = house_width / cell_size
const rows = house_depth / cell_size
const cell_count = columns * rows

// Nobody's middle comes closer than this to a wall or the furniture.
const elbow_room = 22.0

pub const doormat = point(45, 475)

const is_open: List<Bool> = reachable_cells()

fn cell_at(place: Point) -> Int? {
  column = try (place.x / F64(cell_size)).floor().to_int(0, columns - 1)
  row = try (place.y / F64(cell_size)).floor().to_int(0, rows - 1)
  row * columns + column
}

fn middle_of(cell: Int) -> Point {
  point(cell % columns * cell_size + cell_size / 2, cell / columns * cell_size + cell_size / 2)
}

fn cells_under(block: Block) -> List<Int> {
  var cells = List<Int>()
  for row in lines_across(block.low.y, rows)..lines_across(block.high.y, rows) {
    for column in lines_across(block.low.x, columns)..lines_across(block.high.x, columns) {
      cells.push(row * columns + column)
    }
  }

  cells
}

// How many rows or columns have their middles before this distance.
fn lines_across(distance: F64, limit: Int) -> Int {
  (distance / F64(cell_size)).round().to_int_clamped(0, limit)
}

// A gap behind the furniture may be wide enough to stand in and have no way to it, so only the
// cells that can be reached from the doormat count.
fn reachable_cells() -> List<Bool> {
  var is_free = List.filled(cell_count, true)
  for part in house {
    if part.block.high.z < 2.0 or part.block.low.z > 180.0 { continue }
    for cell in cells_under(part.block.grown(elbow_room)) { is_free[cell] = false }
  }

  start = cell_at(doormat) else panic("the doormat is in the house")
  ways_toward(start, is_free).map(next => next is not none)
}

// For each cell, the next one on a shortest way to the goal. The outer walls keep the search away
// from the edges of the grid.
fn ways_toward(goal: Int, is_free: [Bool]) -> List<Int?> {
  var next = List<Int?>.filled(cell_count, none), waiting = Deque<Int>()
  next[goal] = goal
  waiting.push_back(goal)
  while waiting.pop_front() is some(cell) {
    for neighbor in [cell - 1, cell + 1, cell - columns, cell + columns] {
      if is_free[neighbor] and next[neighbor] is none {
        next[neighbor] = cell
        waiting.push_back(neighbor)
      }
    }
  }

  next
}

pub fn can_stand_at(place: Point) -> Bool { cell_at(place) is some(cell) and is_open[cell] }

// Only the place's own room counts, since a cell behind a wall may be nearer than any in front.
fn nearest_cell(place: Point) -> Int {
  room = room_at(place) else panic("every walk is indoors")
  cells_under(room.block())
      .filter(cell => is_open[cell])
      .min_by(cell => middle_of(cell).distance_to(place).ordered_bits())
    else panic("every room has space to stand in")
}

// Where someone stands to touch a thing, or before they sit on it.
pub fn standing_place(thing: Thing) -> Point {
  middle_of(nearest_cell(thing.spot().at_height(0.0) + site_of(thing).facing.outward() * 45.0))
}

fn is_straight_walk(from: Point, to: Point) -> Bool {
  steps = (from.distance_to(to) / 4.0).to_int_clamped(1, 1000)
  for step in 0..=steps {
    if not can_stand_at(from + (to - from) * (F64(step) / F64(steps))) { return false }
  }

  true
}

// The corners of a walk that starts at `from`, and ends in the room of `to`, as near to it as
// there's space for.
pub fn route(from: Point, to: Point) -> List<Point> {
  goal = nearest_cell(to)
  next = ways_toward(goal, is_open)
  var cell = nearest_cell(from), trail: List<Point> = [from, middle_of(cell)]
  while cell != goal {
    cell = next[cell] else panic("all the open cells are connected")
    trail.push(middle_of(cell))
  }

  without_detours(trail)
}

// Goes straight to the furthest point that's in reach, again and again.
fn without_detours(trail: [Point]) -> List<Point> {
  var corners: List<Point> = [trail[0]], at = 0
  while at < trail.size - 1 {
    var ahead = trail.size - 1
    while ahead > at + 1 and not is_straight_walk(trail[at], trail[ahead]) { ahead -= 1 }
    corners.push(trail[ahead])
    at = ahead
  }

  corners
}

pub fn length_of(corners: [Point]) -> F64 {
  var length = 0.0
  for i in 1..corners.size { length += corners[i - 1].distance_to(corners[i]) }
  length
}

// The place and the bearing at some distance along a route. It stops at the end.
pub fn along(corners: [Point], distance: F64) -> (Point, F64) {
  var left = distance, bearing = 0.0
  for i in 1..corners.size {
    stretch = corners[i] - corners[i - 1]
    length = stretch.length()
    if length == 0.0 { continue }
    bearing = stretch.bearing()
    if left < length { return (corners[i - 1] + stretch * (left / length), bearing) }
    left -= length
  }

  (corners[corners.size - 1], bearing)
}
