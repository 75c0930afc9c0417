// Everything in the house is built from boxes, which both pictures draw and which people walk
// round.
import ../rules/space { Block, Point, Side }
import ../rules/things { Thing }

// `color` is for ordinary light. `chill` is how far below the air a surface reads when nothing
// warms it, in thousandths of a degree, which is all that tells furniture apart in the dark.
pub table Finish | color: Int | chill: Int {
  inner_wall     | 0xe9dcc3   | 900
  outer_wall     | 0xe2d2b4   | 1500
  ceiling        | 0xf4efe4   | 700
  boards         | 0xc2935c   | 1300
  tiles          | 0xd9dcd2   | 1700
  glass          | 0x24365c   | 4200
  paint          | 0xf6f3ea   | 500
  green          | 0x6f9683   | 600
  oak            | 0xb07a45   | 400
  walnut         | 0x6b4329   | 350
  steel          | 0xb4bcc4   | 2000
  enamel         | 0xe8eef0   | 1100
  china          | 0x7fb2d6   | 700
  black          | 0x2f3038   | 250
  cream          | 0xf1e4c2   | 200
  red            | 0xb8493c   | 100
  teal           | 0x3d7f8a   | 150
  mustard        | 0xd9a441   | 100
  rose           | 0xd39a94   | 200
  leaf           | 0x4f8a45   | 2300
  rug            | 0x9c4a48   | 750
}

pub type Layer = floor | wall | ceiling | furniture

pub data Part { name: Text, block: Block, finish: Finish, layer: Layer, thing: Thing? = none }

// A box in a piece of furniture, measured from the piece's own origin.
pub data Shape { finish: Finish, across: (Int, Int), forward: (Int, Int), height: (Int, Int) }

pub fn box(finish: Finish, across: (Int, Int), forward: (Int, Int), height: (Int, Int)) -> Shape {
  Shape { finish, across, forward, height }
}

// Puts a piece on the floor below `origin`. Its `across` runs to the right of the way that it
// faces.
pub fn place(
  name: Str,
  origin: Point,
  facing: Side,
  shapes: [Shape],
  layer: Layer = :furniture,
) -> List<Part> {
  shapes.map(shape => {
    near = corner(origin, facing, shape.across.0, shape.forward.0, shape.height.0)
    far = corner(origin, facing, shape.across.1, shape.forward.1, shape.height.1)
    Part { name, block: Block.between(near, far), finish: shape.finish, layer }
  })
}

fn corner(origin: Point, facing: Side, across: Int, forward: Int, height: Int) -> Point {
  ahead = facing.outward()
  (origin + ahead.to_the_right() * F64(across) + ahead * F64(forward)).at_height(F64(height))
}

// Four legs, inside the corners of a rectangle.
pub fn legs(finish: Finish, across: (Int, Int), forward: (Int, Int), height: Int) -> List<Shape> {
  var shapes = List<Shape>()
  for left in [across.0, across.1 - 5] {
    for back in [forward.0, forward.1 - 5] {
      shapes.push(box(finish, (left, left + 5), (back, back + 5), (0, height)))
    }
  }

  shapes
}
