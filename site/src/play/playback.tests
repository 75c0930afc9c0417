import ../house/tracks { tracks_of }
import ../rules/invent { CaseNumber, invent_case }

test "a replay takes about a minute or less, and lingers on the bang" (number: CaseNumber) {
  case = invent_case(number)
  tracks = tracks_of(case)
  var age = 600.0, tenths = 0, banging = 0
  while age > 0.0 {
    age = played_on(age, 0.1, tracks, case.bang)
    tenths += 1
    if is_banging(age, case.bang) { banging += 1 }
  }

  expect age == 0.0 and 200 < tenths < 650 and banging >= 19
}
