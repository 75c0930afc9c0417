import ./examples { dads_evening }

fn with_touch(touch: Touch) -> Evening {
  var evening = dads_evening()
  evening.touches.push(touch)
  evening
}

test "a fair evening is a case, whose culprit is whoever touched the dial" {
  case = Case.of(dads_evening()) else panic("it's fair")
  expect case.culprit == :dad and case.bang == 200
  expect Resident.all.map(it => case.proof_of_alibi(it))
    == [some(:armchair), none, some(:fridge), some(:radio)]
}

test "the dial has to be turned just once, and by a person" {
  expect Case.of(with_touch(Touch { who: :person(:pip), thing: :dial, age: 100 })) is none

  var evening = dads_evening()
  evening.touches[1].who = :cat
  expect Case.of(evening) is none
  evening.touches.retain(touch => touch.thing != :dial)
  expect Case.of(evening) is none
}

test "an evening is refused once an alibi on metal has faded" {
  var evening = dads_evening()
  for edit touch in evening.touches { touch.age += 100 }
  expect Case.of(evening) is none

  // The same evening is fair if Juno was at the china jar.
  evening.touches[3].thing = :biscuit_jar
  expect Case.of(evening) is not none
}

test "an evening is refused if an innocent resident's alibi is false" {
  var evening = dads_evening()
  evening.alibis[0] = :at(:bed)
  expect Case.of(evening) is none
}

test "an evening is refused if the lie is nearly true, or fits someone else's trace, or has faded" {
  var near = dads_evening(), borrowed = dads_evening(), faded = dads_evening()
  near.touches[0].age = 230
  borrowed.alibis[1] = :busy(:listening)
  faded.alibis[1] = :at(:bath_tap)
  expect [near, borrowed, faded].all(evening => Case.of(evening) is none)
}

test "an evening is refused if anything is touched twice" {
  expect Case.of(with_touch(Touch { who: :person(:pip), thing: :towel, age: 100 })) is not none
  expect Case.of(with_touch(Touch { who: :person(:pip), thing: :fridge, age: 100 })) is none

  // This print is behind the one that's read, and would have made Dad's alibi true.
  expect Case.of(with_touch(Touch { who: :person(:dad), thing: :piano, age: 200 })) is none
}

test "an evening is refused if two residents share a room at the bang, though the cat may" {
  var evening = dads_evening()
  evening.touches[5].thing = :biscuit_jar
  evening.alibis[3] = :at(:biscuit_jar)
  expect Case.of(evening) is none

  // Pip has the bathroom to himself, and the cat is still in the sitting room with Gran.
  evening.touches[5].thing = :towel
  evening.alibis[3] = :at(:towel)
  expect Case.of(evening) is not none
}
