// The temperature of every surface in the house. Nothing here takes a time: a case is one moment,
// which holds still for as long as the player looks at it.
import ../house/parts { Part }
import ../house/shell { floor_material }
import ../house/tracks { footsteps_of }
import ../rules/case { Case }
import ../rules/cooling { cooled }
import ../rules/sources {
  Fixture, Source, a_source_is_felt_only_inside_its_bounds, fixture_source, quirk_source,
}
import ../rules/space { Block, Point, Side }
import ./marks { Mark }
import ./resting { resting_temperature }

pub type Heat { pub readonly sources: List<Source>, pub readonly marks: List<Mark> }

pub fn Heat.of(case: Case) -> Heat {
  claim never uses Clock

  // The sources are the fixtures and this case's quirks, and no touch is made up or left out.
  claim identical(
    result.sources,
    Fixture.all.map(fixture_source) + case.evening.quirks.map(quirk_source),
  )
  claim every mark in result.marks {
    if mark.cause is :touch(touch) { case.evening.touches.has(touch) }
  }

  claim every i, touch in case.evening.touches { result.marks[i].cause == :touch(touch) }

  // The rest of the marks are the case's footsteps, once each, and there's nothing else.
  spec first_step = case.evening.touches.size
  claim result.marks.size == first_step + footsteps_of(case).size
  claim every i, step in footsteps_of(case) {
    identical(result.marks[first_step + i].cause, :step(step))
  }

  touches = case.evening.touches.map(touch => Mark.of(:touch(touch)))
  steps = footsteps_of(case).map(step => Mark.of(:step(step)))
  Heat {
    sources: Fixture.all.map(fixture_source) + case.evening.quirks.map(quirk_source),
    marks: touches + steps,
  }
}

// The temperature that a surface would have if nobody had been home.
pub spec fn Heat.unmarked(self, part: Part, side: Side, place: Point) -> Int {
  resting_temperature(part, side, place) + @sources.sum(it => it.warmth_at(place))
}

pub fn Heat.temperature_at(self, part: Part, side: Side, place: Point) -> Int {
  // Every warm patch is within reach of a heat source, or is under a mark on that very surface.
  claim if result > resting_temperature(part, side, place) {
    @sources.any(it => it.strength > 0 and it.distance_to(place) < it.reach)
      or @marks.any(it => it.is_on(part) and it.bounds.has(place))
  }

  // A surface is no warmer than its marks account for, and no mark ever chills it.
  claim 0
    <= result - @unmarked(part, side, place)
    <= @marks.sum(it => if it.is_on(part) and it.bounds.has(place) { it.warmth } else { 0 })

  // Where a mark was left, all of its warmth shows on top of whatever else is there.
  claim every mark in @marks {
    if mark.is_on(part) and identical(place, mark.cause.place()) {
      result >= @unmarked(part, side, place) + mark.warmth
    }
  }

  resting_temperature(part, side, place)
    + @sources.sum(it => it.warmth_at(place))
    + @marks.sum(it => it.warmth_at(part, place))
}

// These two follow a recorded touch or footstep all the way to the temperature of its surface.
pub proof fn every_touch_shows(case: Case, index: Int, part: Part, side: Side) {
  require 0 <= index < case.evening.touches.size

  spec touch = case.evening.touches[index]
  spec spot = touch.thing.spot()
  claim if part.thing == some(touch.thing) and Heat.of(case) returns heat {
    heat.temperature_at(part, side, spot)
      >= heat.unmarked(part, side, spot) + cooled(touch.thing.material, touch.age)
  }
}

pub proof fn every_footstep_shows(case: Case, index: Int, part: Part, side: Side) {
  claim if part.layer == :floor
      and Heat.of(case) returns heat
      and footsteps_of(case).get(index) is some(step) {
    heat.temperature_at(part, side, step.place)
      >= heat.unmarked(part, side, step.place) + cooled(floor_material(step.place), step.age) / 4
  }
}

// Just what can be felt within a block, which is much quicker to ask about.
pub fn Heat.within(self, block: Block) -> Heat {
  Heat {
    sources: @sources.filter(it => it.bounds().meets(block)),
    marks: @marks.filter(it => it.bounds.meets(block)),
  }
}

// The picture takes its temperatures through `within`, and they are the whole house's.
pub proof fn nothing_that_is_felt_is_left_out(
  heat: Heat,
  block: Block,
  part: Part,
  side: Side,
  place: Point,
) {
  require block.has(place), place.is_nearby()
  claim heat.within(block).temperature_at(part, side, place)
    == heat.temperature_at(part, side, place)

  // Whatever is left out adds nothing at this place.
  prove every source in heat.sources {
    source.bounds().meets(block) or source.warmth_at(place) == 0
  } by {
    a_source_is_felt_only_inside_its_bounds(source, place)
  }

  // The same goes for the marks.
  prove every mark in heat.marks { mark.bounds.meets(block) or mark.warmth_at(part, place) == 0 }

  filter_sum(heat.sources, it => it.bounds().meets(block), it => it.warmth_at(place))
  filter_sum(heat.marks, it => it.bounds.meets(block), it => it.warmth_at(part, place))
  sum_same(
    heat.marks,
    it => if it.bounds.meets(block) { it.warmth_at(part, place) } else { 0 },
    it => it.warmth_at(part, place),
  )
}
