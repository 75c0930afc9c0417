// What heats or chills the house, apart from its people. A fixture is in plain sight, and a quirk
// has to be found. Both spread through whatever is near, so they show on the far side of a wall.
import ./cooling { degree }
import ./rooms { Room }
import ./rounding { a_block_grows_to_hold_what_is_near }
import ./space { Block, Point, Segment, point, segments_through }

// A Source is `strength` warmer along its course, and half that at `core` centimeters from it.
// Nothing of it is left at `reach`. A draft's strength is negative.
pub data Source { course: List<Segment>, strength: Int, core: F64, reach: F64 }
  where 0.0 < reach <= 1000.0
    and course.size > 0
    and course.all(it => it.from.is_nearby() and it.to.is_nearby())

fn source(degrees: Int, core: Int, reach: Int, course: [Point]) -> Source {
  Source {
    course: segments_through(course),
    strength: degrees * degree,
    core: F64(core),
    reach: F64(reach),
  }
}

pub fn Source.distance_to(self, place: Point) -> F64 {
  claim if result < @reach {
    any segment in @course { segment.distance_to(place) < @reach }
  }

  var nearest = @reach
  for segment in @course { nearest = min(nearest, segment.distance_to(place)) }

  nearest
}

pub fn Source.warmth_at(self, place: Point) -> Int {
  claim min(@strength, 0) <= result <= max(@strength, 0)
  claim if result != 0 { @distance_to(place) < @reach }

  distance = @distance_to(place)
  if not (distance < @reach) { return 0 }
  near = distance / @core
  far = distance / @reach
  share = (1.0 - far * far) / (1.0 + near * near)
  (F64(@strength) * share).to_int_clamped(min(@strength, 0), max(@strength, 0))
}

// The extra centimeter leaves room for rounding.
pub fn Source.bounds(self) -> Block { @extent().grown(@reach + 1.0) }

fn Source.extent(self) -> Block {
  claim result.low.is_nearby() and result.high.is_nearby()
  claim every segment in @course { result.has(segment.from) and result.has(segment.to) }

  var extent = Block.between(@course[0].from, @course[0].from)
  for i, segment in @course {
    invariant extent.low.is_nearby() and extent.high.is_nearby()
    invariant every j in 0..i { extent.has(@course[j].from) and extent.has(@course[j].to) }

    extent = extent.joined(Block.between(segment.from, segment.to))
  }

  extent
}

pub proof fn a_source_is_felt_only_inside_its_bounds(felt: Source, place: Point) {
  require place.is_nearby()
  claim if felt.warmth_at(place) != 0 { felt.bounds().has(place) }

  if felt.course.first_where(it => it.distance_to(place) < felt.reach) is some(segment) {
    a_block_grows_to_hold_what_is_near(felt.extent(), segment, place, felt.reach)
  }
}

pub table Fixture  | label: Str {
  boiler           | "boiler"
  oven             | "oven"
  hall_radiator    | "hall radiator"
  bedroom_radiator | "bedroom radiator"
  sitting_radiator | "sitting room radiator"
  study_radiator   | "study radiator"
  lamp             | "lamp"
}

pub table fixture_source(fixture: Fixture) -> Source {
  :boiler           => source(15, 30, 95, [point(440, 280, 140), point(440, 280, 180)])
  :oven             => source(11, 20, 60, [point(360, 60, 48), point(390, 60, 48)])
  :hall_radiator    => source(19, 22, 75, [point(680, 394, 48), point(750, 394, 48)])
  :bedroom_radiator => source(19, 22, 75, [point(734, 190, 48), point(734, 260, 48)])
  :sitting_radiator => source(19, 22, 75, [point(150, 946, 48), point(220, 946, 48)])
  :study_radiator   => source(19, 22, 75, [point(694, 660, 48), point(694, 730, 48)])
  :lamp             => source(16, 16, 80, [point(45, 900, 155)])
}

pub table Quirk | label: Str               | room: Room    | remark: Str {
  hall_pipe     | "Buried heating pipe"    | :hall         | "It takes the scenic route to the bathroom."
  letterbox     | "Whistling letterbox"    | :hall         | "Second-class air, delivered all day."
  kitchen_riser | "Pipe behind the tiles"  | :kitchen      | "This is why the chocolate biscuits are always soft."
  cat_flap      | "Stuck cat flap"         | :kitchen      | "It has been ajar since the incident with the pigeon."
  bath_pipe     | "Bare hot pipe"          | :bathroom     | "The plumber promised to come back and lag it."
  air_brick     | "Forgotten air brick"    | :bathroom     | "Papered over, but it hasn't given up."
  hot_bottle    | "Lost hot-water bottle"  | :bedroom      | "So that's where it went."
  loft_gap      | "Hole in the insulation" | :bedroom      | "The cold pours down this wall from the loft."
  flue          | "Next door's flue"       | :sitting_room | "The neighbors have been heating this wall for years."
  floor_gap     | "Gap in the floorboards" | :sitting_room | "A cellar wind, with notes of coal."
  mouse_nest    | "Mouse nest"             | :study        | "A family of six, and none of them touched the dial."
  loose_sash    | "Rattling sash"          | :study        | "It's wedged with a bus ticket, to no effect."
}

pub table quirk_source(quirk: Quirk) -> Source {
  :hall_pipe     => source(8, 8, 55, hall_pipe_course)
  :letterbox     => source(-6, 16, 60, [point(8, 475, 80), point(20, 478), point(130, 490)])
  :kitchen_riser => source(9, 20, 110, [point(150, 4, 250), point(150, 4, 120), point(205, 4, 120)])
  :cat_flap      => source(-6, 27, 120, [point(6, 310, 20), point(90, 270), point(210, 195)])
  :bath_pipe     => source(9, 16, 100, [point(480, 4, 250), point(480, 4, 122), point(690, 4, 122)])
  :air_brick     => source(-7, 24, 110, [point(716, 215, 215), point(716, 205, 155)])
  :hot_bottle    => source(13, 20, 110, [point(1015, 120, 54), point(1020, 135, 54)])
  :loft_gap      => source(-6, 30, 120, [point(1110, 40, 250), point(1130, 4, 200), point(1130, 4, 120)])
  :flue          => source(9, 36, 150, [point(0, 770, 70), point(0, 770, 160), point(0, 720, 250)])
  :floor_gap     => source(-6, 32, 130, [point(330, 700), point(560, 680)])
  :mouse_nest    => source(11, 24, 110, [point(1000, 562, 165), point(1015, 562, 168)])
  :loose_sash    => source(-6, 28, 120, [point(870, 954, 100), point(990, 954, 100)])
}

const hall_pipe_course: List<Point> = [
  point(452, 300),
  point(452, 430),
  point(360, 430),
  point(360, 525),
  point(980, 525),
  point(980, 430),
  point(590, 430),
  point(590, 300),
]
