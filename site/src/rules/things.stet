// The things in the house that keep the warmth of a touch.
import ./cooling { Material }
import ./rooms { Room }
import ./space { Point, Side, point }

// What someone is up to at a thing. A vague alibi gives only this.
pub table Pastime | label: Str {
  washing         | "washing"
  snacking        | "food"
  sitting         | "a seat"
  listening       | "music"
  searching       | "storage"
  passing         | "on the way"
}

pub table Thing | label: Str          | room: Room    | material: Material | pastime: Pastime | doing: Str {
  dial          | "thermostat dial"   | :hall         | :plastic           | :passing         | "hovering by the thermostat"
  door_handle   | "front door handle" | :hall         | :metal             | :passing         | "pulling the front door shut"
  kitchen_tap   | "kitchen tap"       | :kitchen      | :metal             | :washing         | "rinsing a mug at the kitchen tap"
  fridge        | "fridge door"       | :kitchen      | :metal             | :snacking        | "staring into the fridge"
  biscuit_jar   | "biscuit jar"       | :kitchen      | :china             | :snacking        | "counting the biscuits in the jar"
  kitchen_chair | "kitchen chair"     | :kitchen      | :wood              | :sitting         | "sitting on the kitchen chair"
  bath_tap      | "bath tap"          | :bathroom     | :metal             | :washing         | "wrestling with the bath tap"
  basin         | "basin"             | :bathroom     | :china             | :washing         | "leaning on the bathroom basin"
  towel         | "towel"             | :bathroom     | :cushion           | :washing         | "drying off with the towel"
  bed           | "bed"               | :bedroom      | :cushion           | :sitting         | "sitting on the end of the bed"
  wardrobe      | "wardrobe door"     | :bedroom      | :wood              | :searching       | "hunting through the wardrobe"
  radio         | "radio"             | :bedroom      | :plastic           | :listening       | "tuning the radio"
  toy_chest     | "toy chest"         | :bedroom      | :wood              | :sitting         | "sitting on the toy chest"
  sofa          | "sofa"              | :sitting_room | :cushion           | :sitting         | "lounging on the sofa"
  armchair      | "armchair"          | :sitting_room | :cushion           | :sitting         | "dozing in the armchair"
  piano         | "piano"             | :sitting_room | :wood              | :listening       | "picking out a tune on the piano"
  record_player | "record player"     | :sitting_room | :plastic           | :listening       | "fiddling with the record player"
  bookshelf     | "bookshelf"         | :study        | :wood              | :searching       | "browsing the bookshelf"
  cabinet       | "filing cabinet"    | :study        | :metal             | :searching       | "rifling the filing cabinet"
  tape_deck     | "tape deck"         | :study        | :plastic           | :listening       | "rewinding the tape deck"
  desk_chair    | "desk chair"        | :study        | :cushion           | :sitting         | "swiveling in the desk chair"
  window_seat   | "window seat"       | :study        | :wood              | :sitting         | "perched on the window seat"
}

// The spot that gets touched, the way that the furniture faces, and the side that the spot is on.
pub data Site { spot: Point, facing: Side, side: Side }

fn front(x: Int, y: Int, z: Int, facing: Side) -> Site {
  Site { spot: point(x, y, z), facing, side: facing }
}

fn top(x: Int, y: Int, z: Int, facing: Side) -> Site {
  Site { spot: point(x, y, z), facing, side: :top }
}

pub table site_of(thing: Thing) -> Site {
  :dial          => front(420, 394, 135, :south)
  :door_handle   => front(18, 436, 105, :east)
  :kitchen_tap   => front(250, 30, 108, :south)
  :fridge        => front(62, 72, 122, :south)
  :biscuit_jar   => front(140, 54, 104, :south)
  :kitchen_chair => top(175, 190, 46, :south)
  :bath_tap      => front(590, 24, 78, :south)
  :basin         => top(508, 175, 86, :east)
  :towel         => front(702, 175, 112, :west)
  :bed           => top(990, 180, 54, :south)
  :wardrobe      => front(822, 68, 122, :south)
  :radio         => front(1125, 44, 78, :south)
  :toy_chest     => top(1162, 230, 46, :west)
  :sofa          => top(425, 628, 46, :south)
  :armchair      => top(84, 770, 46, :east)
  :piano         => top(598, 636, 76, :south)
  :record_player => top(88, 598, 76, :south)
  :bookshelf     => front(985, 602, 112, :south)
  :cabinet       => front(1130, 630, 104, :south)
  :tape_deck     => top(1146, 752, 86, :west)
  :desk_chair    => top(1070, 850, 50, :west)
  :window_seat   => top(930, 924, 46, :north)
}

pub fn Thing.spot(self) -> Point { site_of(self).spot }

pub fn Thing.is_seat(self) -> Bool { @pastime == :sitting }

// A grip is the same size for everyone, or the dial would give the game away.
pub fn Thing.is_gripped(self) -> Bool { self is :dial | :door_handle | :kitchen_tap | :bath_tap }
