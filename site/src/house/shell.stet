// The floors, walls, windows and doors.
import ../rules/cooling { Material }
import ../rules/rooms { Room, ceiling_height, house_depth, house_width, room_at }
import ../rules/space { Block, Point, Side, point }
import ./parts { Finish, Layer, Part, Shape, box, place }

const half_wall = 6
const door_height = 205

const rugs: List<Block> = [
  Block { low: point(220, 720), high: point(530, 875, 1) },
  Block { low: point(890, 245), high: point(1090, 340, 1) },
  Block { low: point(545, 105), high: point(645, 165, 1) },
  Block { low: point(880, 690), high: point(1030, 830, 1) },
]

fn is_tiled(room: Room) -> Bool { room is :kitchen | :bathroom }

// What a footprint here is on, and so how fast it fades.
pub fn floor_material(place: Point) -> Material {
  if rugs.any(rug => rug.stands_over(place)) { return :cushion }
  if room_at(place) is some(room) and is_tiled(room) { :china } else { :wood }
}

pub fn shell() -> List<Part> {
  Room.all.flat_map(floor_and_ceiling)
    + rugs.map(block => Part { name: "Rug", block, finish: :rug, layer: :floor })
    + walls()
    + windows()
    + doors()
}

fn floor_and_ceiling(room: Room) -> List<Part> {
  (low, high) = (room.block().low, room.block().high)
  floor = Block { low: low.at_height(-10.0), high: high.at_height(0.0) }
  ceiling = Block { low: low.at_height(high.z), high: high.at_height(high.z + 10.0) }
  (name, finish) = if is_tiled(room) {
    ("Tiled floor", Finish.tiles)
  } else {
    ("Floorboards", Finish.boards)
  }

  [
    Part { name, block: floor, finish, layer: :floor },
    Part { name: "Ceiling", block: ceiling, finish: :ceiling, layer: :ceiling },
  ]
}

fn walls() -> List<Part> {
  hall = Room.hall
  [
    wall(:outer_wall, (0, 0), (house_width, 0)),
    wall(:outer_wall, (0, house_depth), (house_width, house_depth)),
    wall(:outer_wall, (0, 0), (0, house_depth)),
    wall(:outer_wall, (house_width, 0), (house_width, house_depth)),
    wall(:inner_wall, (Room.bathroom.west, 0), (Room.bathroom.west, hall.north - half_wall)),
    wall(:inner_wall, (Room.bedroom.west, 0), (Room.bedroom.west, hall.north - half_wall)),
    wall(:inner_wall, (Room.study.west, hall.south + half_wall), (Room.study.west, house_depth)),
  ]
    + hall_wall(hall.north, doorways: [250, 540, 790])
    + hall_wall(hall.south, doorways: [170, 780])
}

fn wall(finish: Finish, from: (Int, Int), to: (Int, Int)) -> Part {
  low = point(from.0 - half_wall, from.1 - half_wall)
  high = point(to.0 + half_wall, to.1 + half_wall, ceiling_height)
  Part { name: "Wall", block: Block { low, high }, finish, layer: :wall }
}

// Each doorway is a meter wide, and is given by its west edge.
fn hall_wall(y: Int, doorways: [Int] = []) -> List<Part> {
  var parts = List<Part>(), x = 0
  for west in doorways {
    parts.push(wall(:inner_wall, (x, y), (west - half_wall, y)))
    parts.append(place("Doorway", point(west + 50, y), :south, doorway, layer: :wall))
    x = west + 100 + half_wall
  }

  parts.push(wall(:inner_wall, (x, y), (house_width, y)))
  parts
}

const doorway: List<Shape> = [
  box(:inner_wall, (-50, 50), (-half_wall, half_wall), (door_height, ceiling_height)),
  box(:paint, (-56, -48), (-8, 8), (0, door_height - 2)),
  box(:paint, (48, 56), (-8, 8), (0, door_height - 2)),
  box(:paint, (-56, 56), (-8, 8), (door_height - 2, door_height + 6)),
]

fn windows() -> List<Part> {
  window(point(250, 6), :south, 42, 132)
    + window(point(990, 6), :south, 60, 125)
    + window(point(1194, 230), :west, 55, 95)
    + window(point(1194, 470), :west, 45, 95)
    + window(point(1194, 810), :west, 60, 110)
    + window(point(185, 954), :north, 60, 100)
    + window(point(520, 954), :north, 55, 100)
    + window(point(930, 954), :north, 65, 100)
}

fn window(middle: Point, facing: Side, half: Int, sill: Int) -> List<Part> {
  crossbar = (sill + 210) / 2
  shapes = [
    box(:glass, (-half, half), (0, 1), (sill, 210)),
    box(:paint, (-half - 6, -half), (0, 4), (sill, 210)),
    box(:paint, (half, half + 6), (0, 4), (sill, 210)),
    box(:paint, (-2, 2), (0, 3), (sill, 210)),
    box(:paint, (-half, half), (0, 2), (crossbar - 2, crossbar + 2)),
    box(:paint, (-half - 6, half + 6), (0, 4), (210, 216)),
    box(:paint, (-half - 10, half + 10), (0, 9), (sill - 5, sill)),
  ]

  place("Window", middle, facing, shapes, layer: :wall)
}

fn doors() -> List<Part> {
  letterbox = box(:steel, (-12, 22), (4, 6), (76, 85))
  cat_flap = box(:steel, (-14, 14), (4, 6), (8, 36))
  place("Front door", point(6, 470), :east, door(:red) + [letterbox], layer: :wall)
    + place("Back door", point(6, 310), :east, door(:green) + [cat_flap], layer: :wall)
}

fn door(finish: Finish) -> List<Shape> {
  [
    box(finish, (-46, 46), (0, 4), (0, door_height)),
    box(:glass, (-28, -3), (4, 5), (128, 185)),
    box(:glass, (3, 28), (4, 5), (128, 185)),
  ]
}
