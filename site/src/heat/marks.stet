// The warmth that's left by one recorded touch or footstep.
import ../house/parts { Part }
import ../house/shell { floor_material }
import ../house/tracks { Footstep }
import ../rules/cooling { Age, Warmth, cooled, warmth_after }
import ../rules/evening { Touch }
import ../rules/space { Block, Point }
import ./shapes { Stroke, step_shape, touch_shape }

pub type Cause = touch(Touch) | step(Footstep)

// The spot that was touched or stepped on.
pub fn Cause.place(self) -> Point {
  match self {
    :touch(touch) => touch.thing.spot()
    :step(step) => step.place
  }
}

// A foot is down for a moment, and in a sock or a slipper, so it leaves only this fraction of a
// hand's warmth.
const footstep_fraction = 4

pub type Mark {
  pub readonly cause: Cause,
  pub readonly warmth: Warmth,
  pub readonly bounds: Block,
  strokes: List<Stroke>,
}
  // Every mark has faded by its own age, at the pace of the material that it's on.
  claim match @cause {
    :touch(touch) => @warmth == cooled(touch.thing.material, touch.age)
    :step(step) => @warmth == cooled(floor_material(step.place), step.age) / footstep_fraction
  }
  // Its outline covers the spot where it was left.
  claim @bounds.has(@cause.place()) and is_firm(contact_at(@strokes, @cause.place()))

pub fn Mark.of(cause: Cause) -> Mark {
  claim identical(result.cause, cause)

  warmth = warmth_left(cause, 0) else panic("nothing in the story is later than now")
  strokes = match cause {
    :touch(touch) => touch_shape(touch)
    :step(step) => step_shape(step)
  }

  // The prover can't follow the sines that turn an outline, so this is checked on every call.
  bounds = bounds_of(strokes)
  if not (bounds.has(cause.place()) and is_firm(contact_at(strokes, cause.place()))) {
    panic("every outline covers its own spot")
  }

  Mark { cause, warmth, bounds, strokes }
}

// How warm the mark was `age` seconds ago, or none if it hadn't been left yet.
pub fn warmth_left(cause: Cause, age: Age) -> Warmth? {
  claim match cause {
    :touch(touch) => if age > touch.age {
      result is none
    } else {
      result is some(warmth) and warmth == cooled(touch.thing.material, touch.age - age)
    }
    :step(step) => if age > step.age {
      result is none
    } else {
      result is some(warmth) and warmth == cooled(floor_material(step.place), step.age - age) / 4
    }
  }

  match cause {
    :touch(touch) => warmth_after(touch.thing.material, try Age.of(touch.age - age))
    :step(step) =>
      warmth_after(floor_material(step.place), try Age.of(step.age - age)) / footstep_fraction
  }
}

fn bounds_of(strokes: [Stroke]) -> Block {
  each_one =
    strokes.map(it => Block.between(it.segment.from, it.segment.to).grown(it.radius + it.blur))
  var bounds = each_one[0]
  for block in each_one { bounds = bounds.joined(block) }
  bounds
}

pub fn Mark.is_on(self, part: Part) -> Bool {
  claim if @cause is :touch(touch) { result == (part.thing == some(touch.thing)) }
  claim if @cause is :step(_) { result == (part.layer == :floor) }

  match @cause {
    :touch(touch) => part.thing == touch.thing
    :step(_) => part.layer == :floor
  }
}

pub fn Mark.warmth_at(self, part: Part, place: Point) -> Warmth {
  claim result <= @warmth
  claim if result > 0 { @is_on(part) and @bounds.has(place) }
  claim if @is_on(part) and identical(place, @cause.place()) { result == @warmth }

  if not (@bounds.has(place) and @is_on(part)) { return 0 }
  contact = contact_at(@strokes, place)
  if is_firm(contact) { @warmth } else { (F64(@warmth) * contact).to_int_clamped(0, @warmth) }
}

fn is_firm(contact: F64) -> Bool { contact >= 1.0 }

// How firmly the body pressed on a place, from 0 to 1.
fn contact_at(strokes: [Stroke], place: Point) -> F64 {
  var contact = 0.0
  for stroke in strokes {
    outside = ((stroke.segment.distance_to(place) - stroke.radius) / stroke.blur).clamp(0.0, 1.0)
    contact = max(contact, stroke.firmness * (1.0 - outside * outside * (3.0 - 2.0 * outside)))
  }

  contact
}
