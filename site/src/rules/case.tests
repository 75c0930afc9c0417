import ./examples { dads_evening }

fn with_touch(touch: Touch) -> Evening {
  var evening = dads_evening()
  evening.touches.push(touch)
  evening
}

test "a fair evening is a case, whose culprit is whoever touched the dial" {
  case = Case.of(dads_evening()) else panic("it's fair")
  expect case.culprit == :dad and case.bang == 200
  expect Resident.all.map(it => case.proof_of_alibi(it))
    == [some(:armchair), none, some(:fridge), some(:radio)]
}

test "the dial has to be turned just once, and by a person" {
  expect Case.of(with_touch(Touch { who: :person(:pip), thing: :dial, age: 100 })) is none

  var evening = dads_evening()
  evening.touches[1].who = :cat
  expect Case.of(evening) is none
  evening.touches.retain(touch => touch.thing != :dial)
  expect Case.of(evening) is none
}

test "an evening is refused once an alibi on metal has faded" {
  var evening = dads_evening()
  for edit touch in evening.touches { touch.age += 100 }
  expect Case.of(evening) is none

  // The same evening is fair if Juno was at the china jar.
  evening.touches[3].thing = :biscuit_jar
  expect Case.of(evening) is not none
}

test "an evening is refused if an innocent resident's alibi is false" {
  var evening = dads_evening()
  evening.alibis[0] = :at(:bed)
  expect Case.of(evening) is none
}

test "an evening is refused if the lie is nearly true, or fits someone else's trace, or has faded" {
  var near = dads_evening(), borrowed = dads_evening(), faded = dads_evening()
  near.touches[0].age = 230
  borrowed.alibis[1] = :busy(:listening)
  faded.alibis[1] = :at(:bath_tap)
  expect [near, borrowed, faded].all(evening => Case.of(evening) is none)
}

test "an evening is refused if anything is touched twice" {
  expect Case.of(with_touch(Touch { who: :person(:pip), thing: :towel, age: 100 })) is not none
  expect Case.of(with_touch(Touch { who: :person(:pip), thing: :fridge, age: 100 })) is none

  // This print is behind the one that's read, and would have made Dad's alibi true.
  expect Case.of(with_touch(Touch { who: :person(:dad), thing: :piano, age: 200 })) is none
}

test "an evening is refused if two residents share a room at the bang, though the cat may" {
  var evening = dads_evening()
  evening.touches[5].thing = :biscuit_jar
  evening.alibis[3] = :at(:biscuit_jar)
  expect Case.of(evening) is none

  // Pip has the bathroom to himself, and the cat is still in the sitting room with Gran.
  evening.touches[5].thing = :towel
  evening.alibis[3] = :at(:towel)
  expect Case.of(evening) is not none
}

// The dial is dated to 196–204 seconds ago. On wood, a print that's 162 seconds old is dated to
// 158–166, and one that's 239 seconds old to 234–244.
test "a lie is refused just when its date is within 30 seconds of the dial's" {
  var refused = List<Int>()
  for age in 0..=600 {
    var evening = dads_evening()
    evening.touches[0].age = age
    if Case.of(evening) is none { refused.push(age) }
  }

  expect (refused.first(), refused.last(), refused.size) == (some(163), some(238), 76)
}

test "the cat's print may fit the lie, as long as it can be told from a person's" {
  var evening = dads_evening()
  evening.alibis[1] = :at(:sofa)
  expect Case.of(evening) is not none

  evening.alibis[1] = :at(:cabinet)
  evening.touches.push(Touch { who: :cat, thing: :cabinet, age: 400 })
  expect Case.of(evening) is none
}

test "an evening is refused once the dial's own print has faded" {
  var evening = dads_evening()
  for edit touch in evening.touches {
    touch.age = if touch.age == 200 { 560 } else { 100 }
  }

  evening.touches[3].thing = :kitchen_chair
  evening.touches[5].thing = :bed
  evening.alibis[2] = :at(:kitchen_chair)
  expect Case.of(evening) is none

  // Plastic is down to 1° after 530 seconds.
  for edit touch in evening.touches { touch.age -= 60 }
  expect Case.of(evening) is not none
}
