// The shape of each thing that keeps a touch. Each is measured from the spot that gets touched, so
// that spot is always on its surface.
import ../rules/things { Thing }
import ./parts { Finish, Shape, box, legs }

pub table shapes_of(thing: Thing) -> List<Shape> {
  :dial          => [box(:cream, (-11, 11), (-8, -3), (122, 152)), box(:black, (-6, 6), (-3, 0), (129, 141))]
  :door_handle   => [box(:steel, (-4, 11), (-8, 0), (102, 108))]
  :kitchen_tap   => tap(108)
  :fridge        => fridge()
  :biscuit_jar   => jar()
  :kitchen_chair => kitchen_chair()
  :bath_tap      => tap(78)
  :basin         => basin()
  :towel         => [box(:mustard, (-26, 26), (-6, 0), (72, 140)), box(:steel, (-36, 36), (-12, -6), (135, 139))]
  :bed           => bed()
  :wardrobe      => wardrobe()
  :radio         => [box(:red, (-19, 19), (-18, 0), (64, 96)), box(:steel, (-16, -14), (-12, -10), (96, 128))]
  :toy_chest     => [box(:china, (-45, 45), (-28, 20), (0, 40)), box(:oak, (-48, 48), (-30, 24), (40, 46))]
  :sofa          => upholstered(:teal, (-55, 105))
  :armchair      => upholstered(:rose, (-30, 30))
  :piano         => piano()
  :record_player => [box(:cream, (-24, 24), (-20, 12), (66, 76)), box(:black, (-24, 24), (-23, -20), (66, 102))]
  :bookshelf     => bookshelf()
  :cabinet       => cabinet()
  :tape_deck     => [box(:black, (-20, 20), (-20, 12), (76, 86)), box(:steel, (-16, 16), (12, 15), (78, 83))]
  :desk_chair    => desk_chair()
  :window_seat   => [box(:paint, (-68, 68), (-30, 18), (0, 40)), box(:oak, (-72, 72), (-30, 24), (40, 46))]
}

fn tap(height: Int) -> List<Shape> {
  [
    box(:steel, (-11, 11), (-6, 0), (height - 4, height + 4)),
    box(:steel, (-3, 3), (-10, -4), (height - 20, height + 16)),
    box(:steel, (-2, 2), (-10, 14), (height + 16, height + 20)),
  ]
}

fn fridge() -> List<Shape> {
  [
    box(:enamel, (-26, 50), (-64, -4), (0, 178)),
    box(:enamel, (-25, 49), (-4, 0), (63, 176)),
    box(:enamel, (-25, 49), (-4, 0), (4, 59)),
    box(:steel, (-22, -18), (0, 4), (90, 150)),
  ]
}

fn jar() -> List<Shape> {
  [
    box(:china, (-13, 13), (-26, 0), (90, 121)),
    box(:cream, (-10, 10), (-23, -3), (121, 125)),
    box(:china, (-3, 3), (-16, -10), (125, 130)),
  ]
}

fn kitchen_chair() -> List<Shape> {
  legs(:oak, (-22, 22), (-22, 22), 42) + [
    box(:oak, (-24, 24), (-22, 24), (42, 46)),
    box(:oak, (-22, -17), (-22, -18), (46, 70)),
    box(:oak, (17, 22), (-22, -18), (46, 70)),
    box(:oak, (-23, 23), (-22, -18), (70, 94)),
  ]
}

fn basin() -> List<Shape> {
  [
    box(:enamel, (-32, 32), (-42, 12), (70, 86)),
    box(:enamel, (-11, 11), (-38, -12), (0, 70)),
    box(:china, (-22, 22), (-34, -17), (86, 87)),
    box(:steel, (-2, 2), (-42, -28), (96, 100)),
  ]
}

fn bed() -> List<Shape> {
  [
    box(:walnut, (-76, 76), (-168, 30), (0, 30)),
    box(:mustard, (-74, 74), (-118, 34), (30, 54)),
    box(:paint, (-72, 72), (-168, -118), (30, 52)),
    box(:cream, (-64, -6), (-164, -128), (52, 63)),
    box(:cream, (6, 64), (-164, -128), (52, 63)),
    box(:walnut, (-78, 78), (-174, -168), (0, 104)),
  ]
}

fn wardrobe() -> List<Shape> {
  [
    box(:walnut, (-56, 84), (-62, -2), (0, 200)),
    box(:oak, (-53, 13), (-2, 0), (10, 194)),
    box(:oak, (16, 81), (-2, 0), (10, 194)),
    box(:steel, (6, 10), (0, 3), (92, 104)),
    box(:steel, (19, 23), (0, 3), (92, 104)),
  ]
}

fn upholstered(finish: Finish, seat: (Int, Int)) -> List<Shape> {
  (left, right) = seat
  legs(:walnut, (left - 14, right + 14), (-52, 22), 10) + [
    box(finish, (left, right), (-50, 24), (10, 32)),
    box(finish, (left, right), (-32, 28), (32, 46)),
    box(finish, (left, right), (-56, -32), (10, 94)),
    box(finish, (left - 17, left), (-56, 26), (10, 64)),
    box(finish, (right, right + 17), (-56, 26), (10, 64)),
  ]
}

fn piano() -> List<Shape> {
  legs(:walnut, (-70, 70), (-30, 18), 64) + [
    box(:walnut, (-72, 72), (-68, -22), (0, 128)),
    box(:walnut, (-72, 72), (-22, 10), (64, 76)),
    box(:paint, (-66, 66), (10, 22), (64, 72)),
    box(:cream, (-20, 20), (-22, -20), (88, 116)),
  ]
}

fn bookshelf() -> List<Shape> {
  var shapes: List<Shape> = [box(:oak, (-18, 18), (-36, 0), (0, 142))]
  for side in [-70, 66] { shapes.push(box(:oak, (side, side + 4), (-36, 0), (0, 142))) }
  for level in 0..4 {
    shapes.push(box(:walnut, (-71, 71), (-36, 1), (level * 46, level * 46 + 5)))
  }

  covers = [Finish.red, :teal, :cream, :green, :mustard]
  for book in 0..18 {
    left = [-65, -51, -37, 20, 34, 48][book % 6]
    shelf = book / 6 * 46 + 5
    shapes.push(
      box(covers[book % 5], (left, left + 12), (-34, -8), (shelf, shelf + 26 + book * 7 % 11))
    )
  }

  shapes
}

fn cabinet() -> List<Shape> {
  var shapes: List<Shape> = [box(:steel, (-26, 26), (-62, -2), (0, 130))]
  for bottom in [4, 46, 88] {
    shapes.push(box(:enamel, (-23, 23), (-2, 0), (bottom, bottom + 38)))
    shapes.push(box(:steel, (-9, 9), (0, 3), (bottom + 3, bottom + 6)))
  }

  shapes
}

fn desk_chair() -> List<Shape> {
  [
    box(:green, (-25, 25), (-22, 26), (41, 50)),
    box(:green, (-22, 22), (-28, -21), (58, 104)),
    box(:steel, (-3, 3), (-29, -23), (41, 58)),
    box(:steel, (-3, 3), (-3, 3), (6, 41)),
    box(:black, (-26, 26), (-3, 3), (0, 6)),
    box(:black, (-3, 3), (-26, 26), (0, 5)),
  ]
}
