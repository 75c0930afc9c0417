import ../rules/examples { dads_evening }

test "the truth names each real alibi, and how far the lie was out" {
  case = Case.of(dads_evening()) else panic("it's fair")
  expect truth_about(:juno, case) == "Let go of the fridge door at the bang, 3:20 ago."
  expect truth_about(:dad, case)
    == "Was at the thermostat, and let go of the piano 1:40 before the bang."
}
