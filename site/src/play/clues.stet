// What a print and its footprint tell the player about who left them. They go by the marks' own
// warmth, so no quirk changes either.
import ../heat/marks { Mark }
import ../house/shell { floor_material }
import ../house/tracks { Footstep }
import ../rules/cooling { cooled, plainly_visible }
import ../rules/evening { Evening }
import ../rules/household { Build, Footwear, Resident, pair_of }
import ../rules/things { Thing }

pub type Footprint = faded | waiting | read(Footwear)

pub data Clues { build: Build? = none, footprint: Footprint? = none }

pub fn Clues.fit(self, resident: Resident) -> Bool {
  pair = pair_of(resident)
  if @build is some(build) and build != pair.build { return false }
  not (@footprint is some(:read(footwear)) and footwear != pair.footwear)
}

// Whose print is on a thing, if it's a person's and is at least 1° warm.
fn owner_of(thing: Thing, evening: Evening) -> Resident? {
  touch = try evening.touch_on(thing)
  if touch.who is :person(resident) and touch.is_visible() { resident } else { none }
}

// The hall is too trodden for a footprint to be picked out.
fn has_footprint(thing: Thing) -> Bool { thing.room != :hall }

// The first step away from a thing, if it can be read.
pub fn readable_step(thing: Thing, evening: Evening, marks: [Mark]) -> Footstep? {
  claim if result is some(step) {
    has_footprint(thing)
      and owner_of(thing, evening) is some(owner)
      and step.who == :person(owner)
      and step.away_from == thing
      and cooled(floor_material(step.place), step.age) / 4 >= 1000
  }

  if not has_footprint(thing) { return none }
  owner = try owner_of(thing, evening)
  for mark in marks {
    if mark.cause is :step(step) and step.away_from == thing and step.who == :person(owner) {
      return if mark.warmth >= plainly_visible { step } else { none }
    }
  }

  none
}

// What she knows once she has read a thing, and perhaps its footprint.
pub fn clues_on(thing: Thing, evening: Evening, marks: [Mark], has_read_footprint: Bool) -> Clues {
  // A clue is always true of whoever left the print, and only a person's print of 1° gives any.
  spec touch = evening.touch_on(thing)
  claim if touch is some(print)
      and print.who is :person(resident)
      and cooled(thing.material, print.age) >= 1000 {
    result.build == (if thing.is_gripped() { none } else { some(pair_of(resident).build) })
      and (result.footprint is none) == (thing is :dial | :door_handle)
      and (if result.footprint is some(:read(footwear)) { footwear == pair_of(resident).footwear })
  } else {
    result == Clues {}
  }

  // A footprint that has a ring waits until she reads it, and no other can be read.
  spec has_ring = readable_step(thing, evening, marks) is not none
  claim (result.footprint is some(:waiting)) == (has_ring and not has_read_footprint)
  claim (result.footprint is some(:read(_))) == (has_ring and has_read_footprint)

  pair = pair_of(owner_of(thing, evening) else return Clues {})
  footprint: Footprint = if readable_step(thing, evening, marks) is none {
    :faded
  } else if has_read_footprint {
    :read(pair.footwear)
  } else {
    :waiting
  }

  Clues {
    build: if thing.is_gripped() { none } else { pair.build },
    footprint: if has_footprint(thing) { footprint } else { none },
  }
}
