// The furniture that nobody touches in the story.
import ../rules/space { Point, Side, point }
import ./parts { Finish, Part, Shape, box, legs, place }

pub fn furnishings() -> List<Part> {
  kitchen() + bathroom() + bedroom() + hall() + sitting_room() + study()
}

fn kitchen() -> List<Part> {
  oven = [box(:enamel, (-34, 34), (0, 60), (0, 90)), box(:black, (-27, 27), (60, 62), (24, 70))]
  boiler = [box(:enamel, (-25, 25), (0, 30), (120, 200)), box(:steel, (-16, -11), (2, 7), (0, 120))]
  place("Counter", point(218, 6), :south, counter(4))
    + place("Sink", point(250, 6), :south, [box(:steel, (-32, 32), (26, 57), (90, 91))])
    + place("Oven", point(375, 6), :south, oven)
    + place("Cupboard", point(385, 6), :south, [box(:green, (-68, 68), (0, 34), (155, 215))])
    + place("Boiler", point(454, 280), :west, boiler)
    + place("Table", point(75, 185), :south, table_top(:oak, 52, 42, 76))
}

fn counter(doors: Int) -> List<Shape> {
  half = doors * 30
  var shapes: List<Shape> = [
    box(:walnut, (-half, half), (0, 56), (0, 86)),
    box(:oak, (-half - 2, half + 2), (0, 62), (86, 90)),
  ]

  for door in 0..doors {
    left = door * 60 - half
    shapes.push(box(:green, (left + 2, left + 58), (56, 58), (10, 83)))
    shapes.push(box(:steel, (left + 22, left + 38), (58, 61), (72, 75)))
  }

  shapes
}

fn bathroom() -> List<Part> {
  bath = [
    box(:enamel, (-124, 124), (0, 20), (0, 58)),
    box(:enamel, (-124, 124), (74, 84), (0, 58)),
    box(:enamel, (-124, -100), (20, 74), (0, 58)),
    box(:enamel, (100, 124), (20, 74), (0, 58)),
    box(:china, (-100, 100), (20, 74), (0, 20)),
  ]

  duck = [box(:mustard, (-7, 7), (-4, 4), (58, 66)), box(:mustard, (-9, -2), (-3, 3), (66, 73))]
  place("Bath", point(590, 6), :south, bath)
    + place("Rubber duck", point(665, 85), :south, duck)
    + place(
      "Mirror",
      point(466, 175),
      :east,
      [box(:steel, (-26, 26), (0, 2), (118, 180))],
      layer: :wall,
    )
}

fn bedroom() -> List<Part> {
  stand = [box(:oak, (-26, 26), (0, 44), (0, 64)), box(:walnut, (-22, 22), (44, 46), (42, 58))]
  place("Bedside table", point(1125, 6), :south, stand) + radiator(point(726, 225), :east)
}

fn hall() -> List<Part> {
  coats = [
    box(:walnut, (-45, 45), (0, 4), (165, 173)),
    box(:mustard, (-40, -8), (0, 14), (80, 165)),
    box(:teal, (2, 36), (0, 12), (100, 165)),
  ]

  radiator(point(715, 386), :south)
    + place("Spare coats", point(85, 554), :north, coats, layer: :wall)
    + picture(point(165, 386), :south)
    + picture(point(520, 554), :north)
    + plant(point(1160, 420))
}

fn sitting_room() -> List<Part> {
  sideboard = legs(:walnut, (-68, 68), (2, 46), 14) + [box(:oak, (-70, 70), (0, 48), (14, 66))]
  lamp = [
    box(:black, (-14, 14), (-14, 14), (0, 4)),
    box(:steel, (-2, 2), (-2, 2), (4, 140)),
    box(:cream, (-17, 17), (-17, 17), (140, 170)),
  ]

  place(
    "Chimney breast",
    point(6, 770),
    :east,
    [box(:inner_wall, (-75, 75), (0, 16), (0, 250))],
    layer: :wall,
  )
    + place("Coffee table", point(350, 795), :south, table_top(:walnut, 48, 24, 40))
    + place("Sideboard", point(88, 566), :south, sideboard)
    + place("Lamp", point(45, 900), :south, lamp)
    + radiator(point(185, 954), :north)
    + picture(point(400, 566), :south)
    + plant(point(640, 790))
}

fn study() -> List<Part> {
  place("Desk", point(1154, 808), :west, table_top(:oak, 92, 39, 76))
    + radiator(point(686, 695), :east)
    + picture(point(686, 850), :east)
    + plant(point(725, 915))
}

fn table_top(finish: Finish, half_width: Int, half_depth: Int, height: Int) -> List<Shape> {
  legs(finish, (3 - half_width, half_width - 3), (3 - half_depth, half_depth - 3), height - 4)
    + [box(finish, (-half_width, half_width), (-half_depth, half_depth), (height - 4, height))]
}

fn radiator(middle: Point, facing: Side) -> List<Part> {
  var shapes: List<Shape> = [
    box(:steel, (-44, 44), (3, 7), (22, 26)), box(:steel, (-44, 44), (3, 7), (68, 72)),
  ]
  for left in -43..43 by 11 {
    shapes.push(box(:paint, (left, left + 7), (2, 12), (16, 78)))
  }

  place("Radiator", middle, facing, shapes)
}

fn picture(middle: Point, facing: Side) -> List<Part> {
  shapes = [box(:walnut, (-34, 34), (0, 3), (128, 182)), box(:china, (-28, 28), (3, 4), (134, 176))]
  place("Picture", middle, facing, shapes, layer: :wall)
}

fn plant(middle: Point) -> List<Part> {
  shapes = [
    box(:red, (-14, 14), (-14, 14), (0, 30)),
    box(:leaf, (-2, 2), (-2, 2), (30, 100)),
    box(:leaf, (-22, 4), (-8, 16), (52, 70)),
    box(:leaf, (-2, 22), (-18, 6), (72, 92)),
    box(:leaf, (-13, 9), (-10, 10), (96, 116)),
  ]

  place("Plant", middle, :south, shapes)
}
