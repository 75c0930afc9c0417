import ./household { everyone }

test "every case number gives a case, and each resident does it about as often" {
  set_time_limit(120s)
  var culprits = List<Resident>()
  for number in 1..=last_case { culprits.push(invent_case(number).culprit) }
  for resident in Resident.all { expect 200 <= culprits.count(it => it == resident) <= 300 }
}

test "a number gives the same case each time, and the next gives another" {
  expect invent_case(7) == invent_case(7)
  expect invent_case(7) != invent_case(8)
}

test "nothing is touched twice, and everyone has time to get about" {
  set_time_limit(120s)
  for number in 1..=last_case {
    evening = invent_case(number).evening
    expect Set.of(evening.touches.map(it => it.thing)).size == evening.touches.size
    expect Set.of(evening.quirks).size == twist_of(number).quirk_count
    for who in everyone {
      touches = evening.touches_by(who)
      for i in 1..touches.size { expect touches[i - 1].age - touches[i].age >= 50 }
    }
  }
}

fn subsets_of(quirks: [Quirk]) -> List<List<Quirk>> {
  var subsets: List<List<Quirk>> = [[]]
  for quirk in quirks { subsets.append(subsets.map(it => it + [quirk])) }
  subsets
}

// The proof is for a player who has logged everything. This is for one who has logged any of the
// quirks or none, and trusts only the readings that aren't marked as skewed.
test "no unskewed reading ever backs the lie, or fails a true alibi" {
  set_time_limit(120s)
  for number in 1..=last_case {
    case = invent_case(number)
    lie = case.evening.alibi_of(case.culprit)
    proofs = Resident.all.map(it => case.proof_of_alibi(it))
    for logged in subsets_of(case.evening.quirks) {
      dial = reading_of(case.evening, :dial, logged)
      for thing in Thing.all {
        reading = reading_of(case.evening, thing, logged)
        if reading.is_skewed() { continue }
        expect not reading.bears_out(lie, dial)
        for resident in Resident.all.filter(it => proofs[Int(it)] == thing) {
          expect reading.bears_out(case.evening.alibi_of(resident), dial)
        }
      }
    }
  }
}

fn seeming_liars(case: Case) -> List<Resident> {
  Resident.all.filter(it => not seems_innocent(case, it))
}

test "the first case can be solved without any quirks, and the second and fifth mislead" {
  (first, second, fifth) = (invent_case(1), invent_case(2), invent_case(5))
  expect seeming_liars(first) == [first.culprit]
  expect seeming_liars(second).any(it => it != second.culprit)
  expect not seeming_liars(fifth).is_empty() and not seeming_liars(fifth).has(fifth.culprit)
}

// Whether an innocent resident's print seems to miss the bang by half a minute, and nothing else
// backs them.
fn is_someone_framed(case: Case) -> Bool {
  dial = reading_of(case.evening, :dial, []).period else panic("the dial has a date")
  case.evening.touches.any(touch => {
    :person(resident) = touch.who else return false
    seeming = reading_of(case.evening, touch.thing, []).period else return false
    touch.age == case.bang
      and resident != case.culprit
      and (seeming.newest - dial.oldest >= 30 or dial.newest - seeming.oldest >= 30)
      and seeming_liars(case).has(resident)
  })
}

// Whether the one print from the bang that fits the lie is the cat's.
fn is_lie_backed_by_the_cat(case: Case) -> Bool {
  lie = case.evening.alibi_of(case.culprit)
  case.evening.touches.filter(it => it.age == case.bang and lie.fits(it.thing)).map(it => it.who)
    == [:cat]
}

test "the twists come in order, and then the last four go round again" {
  expect List.filled_by(10, i => twist_of(i + 1))
    == [:plain, :framed, :vague, :catty, :reversed, :framed, :vague, :catty, :reversed, :framed]
}

test "every case has its twist" {
  set_time_limit(120s)
  for number in 1..=last_case {
    (case, twist) = (invent_case(number), twist_of(number))
    exact_alibis = Resident.all.count(it => case.evening.alibi_of(it) is :at(_))
    expect exact_alibis == if twist is :plain | :framed { 4 } else { 0 }
    match twist {
      :plain => expect seeming_liars(case) == [case.culprit]
      :framed => expect is_someone_framed(case)
      :vague => {}
      :catty => expect is_lie_backed_by_the_cat(case)
      :reversed => expect is_someone_framed(case) and not seeming_liars(case).has(case.culprit)
    }
  }
}
