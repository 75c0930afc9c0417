import ../rules/invent { CaseNumber, invent_case }
import ../rules/rooms { room_at }

test "everyone is at each thing when they let go of it, and the house ends up empty" (
  number: CaseNumber,
) {
  case = invent_case(number)
  for track in tracks_of(case) {
    for touch in case.evening.touches_by(track.who) {
      expect track.pose_at(F64(touch.age) + 1.0).doing == :touching(touch.thing)
      expect track.pose_at(F64(touch.age) - 0.1).doing != :touching(touch.thing)
    }

    expect track.pose_at(0.0).doing == :gone
  }
}

test "nobody is in the hall to see the culprit at the dial" (number: CaseNumber) {
  case = invent_case(number)
  tracks = tracks_of(case)
  for second in -2..=5 {
    poses = tracks.map(track => track.pose_at(F64(case.bang + second)))
    expect poses.all(it => it.who == :person(case.culprit) or room_at(it.place) != :hall)
  }
}

test "the residents are in four different rooms at the bang" (number: CaseNumber) {
  case = invent_case(number)
  poses = tracks_of(case).map(track => track.pose_at(F64(case.bang))).filter(it => it.who != :cat)
  expect Set.of(poses.filter_map(it => room_at(it.place))).size == 4
}

test "each footprint is where its owner was at the time" (number: CaseNumber) {
  for track in tracks_of(invent_case(number)) {
    expect track.footsteps().size > 3
    for step in track.footsteps() {
      // Its age is rounded to a second, and a foot lands 9 centimeters to one side.
      moments = List.filled_by(25, i => F64(step.age) + F64(i - 12) * 0.05)
      expect moments.any(age => track.pose_at(age).place.distance_to(step.place) < 14.0)
    }
  }
}
