import ./examples { dads_evening }

const all_logged: List<Quirk> = [:hall_pipe, :flue]

test "things that were let go together differ in warmth, and agree in date" {
  [dial, fridge, armchair] = [Thing.dial, :fridge, :armchair].map(
    it => reading_of(dads_evening(), it, all_logged)
  ) else panic("there are three")
  expect fridge.warmth < dial.warmth < armchair.warmth
  expect fridge.gap_to(dial) == some(0) and armchair.gap_to(dial) == some(0)
}

test "an unlogged flue makes Gran look like a liar" {
  armchair = reading_of(dads_evening(), :armchair, [])
  expect armchair.is_skewed() and armchair.period?.has(200) == false
  expect not is_borne_out(:at(:armchair), dads_evening(), [])
  expect is_borne_out(:at(:armchair), dads_evening(), [:flue])
}

test "a faded print has no date, and an untouched thing has no print" {
  tap = reading_of(dads_evening(), :bath_tap, all_logged)
  expect tap.print == :smudge and tap.period is none
  bed = reading_of(dads_evening(), :bed, all_logged)
  expect bed == Reading { thing: :bed, print: :untouched, warmth: 0, skew: 0, period: none }
}

test "the cat is nobody's alibi" {
  expect reading_of(dads_evening(), :sofa, all_logged).print == :feline
  expect not is_borne_out(:at(:sofa), dads_evening(), all_logged)
}
