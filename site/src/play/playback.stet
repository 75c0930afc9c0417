// How the replay runs, and what it says about each moment.
import ../heat/marks { Mark, warmth_left }
import ../house/tracks { Pose, Track }
import ../rules/cooling { Age }
import ../rules/rooms { room_at }
import ../rules/space { Point }

// The replay hurries while everyone is still, and slows down for the bang.
fn speed_at(age: F64, tracks: [Track], bang: Int) -> F64 {
  if (age - F64(bang)).abs() < 7.0 { return 2.5 }
  if tracks.any(track => track.pose_at(age).doing == :walking) { 6.0 } else { 32.0 }
}

// The age that's shown after some real seconds more. Short steps keep it from overshooting a slow
// part.
pub fn played_on(age: F64, seconds: F64, tracks: [Track], bang: Int) -> F64 {
  var shown = age, left = seconds
  while left > 0.0 and shown > 0.0 {
    step = min(left, 0.02)
    shown -= step * speed_at(shown, tracks, bang)
    left -= step
  }

  max(shown, 0.0)
}

// Whether the bang is still ringing.
pub fn is_banging(age: F64, bang: Int) -> Bool { F64(bang) - 5.0 < age <= F64(bang) }

pub fn caption_of(pose: Pose) -> Text {
  room = room_at(pose.place)?.label else "house"
  match pose.doing {
    :touching(thing) if pose.who == :cat => "asleep on the {thing.label}"
    :touching(thing) => thing.doing
    :waiting => "standing about in the {room}"
    :walking => "crossing the {room}"
    :gone => "out in the garden"
  }
}

// A mark as it was at some moment of the replay.
pub data Glow { place: Point, warmth: Int, is_footprint: Bool }

// The marks that had been left by then. When the replay ends, they're as the player found them.
pub fn glows_at(age: Age, marks: [Mark]) -> List<Glow> {
  marks.filter_map(mark => {
    warmth = try warmth_left(mark.cause, age)
    match mark.cause {
      :touch(touch) => Glow { place: touch.thing.spot(), warmth, is_footprint: false }
      :step(step) => Glow { place: step.place, warmth, is_footprint: true }
    }
  })
}
