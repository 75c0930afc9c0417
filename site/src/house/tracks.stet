// Where everyone was at each moment of a case. The footprints and the replay both come from here,
// so they can't disagree. Times are ages, so they count down to 0.
import ../rules/case { Case }
import ../rules/cooling { Age }
import ../rules/evening { Touch }
import ../rules/household { Body, everyone }
import ../rules/space { Point, toward }
import ../rules/things { Thing, site_of }
import ./routes { along, doormat, length_of, route, standing_place }

// In centimeters a second.
const walking_speed = 90.0

// The culprit's hand is on the dial for only a few seconds, and everyone else is too startled to
// move until the hall is empty again.
const time_at_dial = 5.0
const time_startled = 12.0

// The walk from one touch to the next, or else out of the house.
data Leg { after: Touch, corners: List<Point>, sets_off: F64, arrives: F64 }

pub type Track { pub readonly who: Body, legs: List<Leg> }

pub type Doing = touching(Thing) | waiting | walking | gone
pub data Pose { who: Body, place: Point, bearing: F64, doing: Doing }

pub fn tracks_of(case: Case) -> List<Track> {
  everyone.map(who => {
    touches = case.evening.touches_by(who)
    Track {
      who,
      legs: List.filled_by(touches.size, i => leg(case, touches[i], touches.get(i + 1))),
    }
  })
}

fn leg(case: Case, after: Touch, next: Touch?) -> Leg {
  corners =
    route(standing_place(after.thing), next.map(it => standing_place(it.thing)) else doormat)
  duration = length_of(corners) / walking_speed
  sets_off = if next?.thing == Thing.dial {
    F64(case.bang) + time_at_dial + duration
  } else if after.age == case.bang and after.thing != :dial {
    F64(after.age) - time_startled
  } else {
    F64(after.age)
  }

  Leg { after, corners, sets_off, arrives: sets_off - duration }
}

pub fn Track.pose_at(self, age: F64) -> Pose {
  for leg in @legs {
    thing = leg.after.thing
    if age >= F64(leg.after.age) { return touching(@who, thing, leg.corners[0]) }
    if age >= leg.sets_off {
      return Pose { who: @who, place: leg.corners[0], bearing: bearing_at(thing), doing: :waiting }
    }

    if age > leg.arrives {
      (place, bearing) = along(leg.corners, (leg.sets_off - age) * walking_speed)
      return Pose { who: @who, place, bearing, doing: :walking }
    }
  }

  Pose { who: @who, place: doormat, bearing: 0.0, doing: :gone }
}

fn touching(who: Body, thing: Thing, standing: Point) -> Pose {
  place = if thing.is_seat() { thing.spot() } else { standing }
  Pose { who, place, bearing: bearing_at(thing), doing: :touching(thing) }
}

// People face what they touch, unless they sit on it.
fn bearing_at(thing: Thing) -> F64 {
  ahead = site_of(thing).facing.outward()
  (if thing.is_seat() { ahead } else { ahead * -1.0 }).bearing()
}

// Only the first step of a walk has `away_from`, which is the thing that was just let go.
pub data Footstep { who: Body, place: Point, bearing: F64, age: Age, away_from: Thing? = none }

pub fn footsteps_of(case: Case) -> List<Footstep> {
  tracks_of(case).flat_map(track => track.footsteps())
}

pub fn Track.footsteps(self) -> List<Footstep> {
  (stride, half_stance) = if @who is :person(resident) {
    (F64(resident.height) / 3.0, 9.0)
  } else {
    (24.0, 4.0)
  }

  var steps = List<Footstep>()
  for leg in @legs {
    count = (length_of(leg.corners) / stride).to_int_clamped(0, 1000)
    for i in 0..=count {
      (middle, bearing) = along(leg.corners, F64(i) * stride)
      side = if i % 2 == 0 { half_stance } else { -half_stance }
      age = Age.of((leg.sets_off - F64(i) * stride / walking_speed).round().to_int_clamped())
        else panic("every walk is within the story")
      steps.push(Footstep {
        who: @who,
        place: middle + toward(bearing).to_the_right() * side,
        bearing,
        age,
        away_from: if i == 0 { leg.after.thing } else { none },
      })
    }
  }

  steps
}
