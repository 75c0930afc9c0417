import ./household { everyone }

test "every case number gives a case, and each resident does it about as often" {
  set_time_limit(120s)
  var culprits = List<Resident>()
  for number in 1..=last_case { culprits.push(invent_case(number).culprit) }
  for resident in Resident.all { expect 200 <= culprits.count(it => it == resident) <= 300 }
}

test "a number gives the same case each time, and the next gives another" {
  expect invent_case(7) == invent_case(7)
  expect invent_case(7) != invent_case(8)
}

test "nothing is touched twice, and everyone has time to get about" (number: CaseNumber) {
  evening = invent_case(number).evening
  expect Set.of(evening.touches.map(it => it.thing)).size == evening.touches.size
  expect Set.of(evening.quirks).size == twist_of(number).quirk_count
  for who in everyone {
    touches = evening.touches_by(who)
    for i in 1..touches.size { expect touches[i - 1].age - touches[i].age >= 50 }
  }
}

// The proof is for a player who has logged everything. This is for one who has logged nothing, and
// trusts only the readings that aren't marked as skewed.
test "no reading that looks sure ever backs the lie, or fails a true alibi" {
  set_time_limit(120s)
  for number in 1..=last_case {
    case = invent_case(number)
    dial = reading_of(case.evening, :dial, [])
    for thing in Thing.all {
      reading = reading_of(case.evening, thing, [])
      if reading.is_doubtful() { continue }
      expect not reading.bears_out(case.evening.alibi_of(case.culprit), dial)
      for resident in Resident.all.filter(it => case.proof_of_alibi(it) == thing) {
        expect reading.bears_out(case.evening.alibi_of(resident), dial)
      }
    }
  }
}

fn seeming_liars(case: Case) -> List<Resident> {
  Resident.all.filter(it => not seems_innocent(case, it))
}

test "the first case can be solved without any quirks, and the second and fifth mislead" {
  (first, second, fifth) = (invent_case(1), invent_case(2), invent_case(5))
  expect seeming_liars(first) == [first.culprit]
  expect seeming_liars(second).any(it => it != second.culprit)
  expect not seeming_liars(fifth).is_empty() and not seeming_liars(fifth).has(fifth.culprit)
}
