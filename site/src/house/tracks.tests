import ../rules/invent { CaseNumber, invent_case, last_case }
import ../rules/rooms { room_at }

test "everyone is at each thing when they let go of it, and the house ends up empty" (
  number: CaseNumber,
) {
  case = invent_case(number)
  expect tracks_of(case).map(it => it.who) == everyone
  for track in tracks_of(case) {
    for touch in case.evening.touches_by(track.who) {
      expect track.pose_at(F64(touch.age) + 1.0).doing == :touching(touch.thing)
      expect track.pose_at(F64(touch.age) - 0.1).doing != :touching(touch.thing)
    }

    expect track.pose_at(0.0).doing == :gone
  }
}

// This tries every case, so it also shows that none has a walk from outside the story.
test "the residents are in four rooms at the bang, and nobody is in the hall to see the culprit" {
  set_time_limit(120s)
  case = invent_case(each(1..=last_case))
  tracks = tracks_of(case)
  for second in -2..=5 {
    poses = tracks.map(track => track.pose_at(F64(case.bang + second)))
    expect poses.all(it => it.who == :person(case.culprit) or room_at(it.place) != :hall)
  }

  residents = tracks.filter(it => it.who != :cat)
  expect Set.of(residents.filter_map(it => room_at(it.pose_at(F64(case.bang)).place))).size == 4
  expect tracks.all(it => it.footsteps().size > 3 and it.pose_at(0.0).doing == :gone)
}

// Its age is rounded to a second, and a foot lands 9 centimeters to one side.
fn was_left_on(track: Track, step: Footstep) -> Bool {
  for i in -12..=12 {
    pose = track.pose_at(F64(step.age) + F64(i) * 0.05)
    if pose.place.distance_to(step.place) < 14.0 { return true }
  }

  false
}

test "each footprint is where its owner was at the time" (number: CaseNumber) {
  case = invent_case(number)
  tracks = tracks_of(case)
  steps = footsteps_of(case)
  for step in steps {
    expect tracks.any(it => it.who == step.who and was_left_on(it, step))
  }

  expect Set.of(steps.map(it => "{it.who.label()} {it.age} {it.place.x} {it.place.y}")).size
    == steps.size
}

test "nobody walks without leaving a footprint at every stride" (number: CaseNumber) {
  case = invent_case(number)
  all_steps = footsteps_of(case)
  for track in tracks_of(case) {
    steps = all_steps.filter(it => it.who == track.who)
    stride = if track.who is :person(resident) { F64(resident.height) / 3.0 } else { 24.0 }
    for age in 1..=600 {
      // A walk may end up to a whole stride past its last footprint.
      pose = track.pose_at(F64(age))
      if pose.doing != :walking { continue }
      is_arriving = track.pose_at(F64(age) - 0.4).doing != :walking
      reach = 9.5 + if is_arriving { stride } else { stride / 2.0 }
      expect steps.any(it => (it.age - age).abs() <= 1 and it.place.distance_to(pose.place) < reach)
    }
  }
}
