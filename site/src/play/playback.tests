import ../heat/heat { Heat }
import ../house/tracks { footsteps_of, tracks_of }
import ../rules/invent { CaseNumber, invent_case }
import ../rules/things { Thing }

test "a replay takes about a minute or less, and lingers on the bang" (number: CaseNumber) {
  case = invent_case(number)
  tracks = tracks_of(case)
  var age = 600.0, tenths = 0, banging = 0
  while age > 0.0 {
    age = played_on(age, 0.1, tracks, case.bang)
    tenths += 1
    if is_banging(age, case.bang) { banging += 1 }
  }

  expect age == 0.0 and 200 < tenths < 650 and banging >= 19
}

test "a print appears when it's let go, and fades to what the player found" {
  marks = Heat.of(invent_case(1)).marks
  dial = Thing.dial.spot()
  expect not glows_at(242, marks).any(it => it.place == dial)
  expect glows_at(241, marks).first_where(it => it.place == dial)?.warmth == 12_000
  expect glows_at(0, marks).map(it => it.warmth) == marks.map(it => Int(it.warmth))
}

test "the replay glows wherever someone has been by then, and nowhere else" (age: Age) {
  case = invent_case(1)
  prints = case.evening.touches.filter(it => it.age >= age).map(it => (it.thing.spot(), false))
  footprints = footsteps_of(case).filter(it => it.age >= age).map(it => (it.place, true))
  glows = glows_at(age, Heat.of(case).marks)
  expect glows.map(it => (it.place, it.is_footprint)) == prints + footprints
}
