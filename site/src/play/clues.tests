import ../heat/heat { Heat }
import ../house/routes { standing_place }
import ../rules/invent { CaseNumber, invent_case, last_case }

fn clues_in(number: CaseNumber, thing: Thing, has_read_footprint: Bool = true) -> Clues {
  case = invent_case(number)
  clues_on(thing, case.evening, Heat.of(case).marks, has_read_footprint)
}

fn first_step_warmth(number: CaseNumber, thing: Thing) -> List<Int> {
  Heat.of(invent_case(number)).marks
    .filter(it => it.cause is :step(step) and step.away_from == thing)
    .map(it => Int(it.warmth))
}

test "each pair of clues fits one resident, and one clue fits two" {
  fitting = [
    Clues { build: :small, footprint: :read(:slippers) },
    Clues { build: :large, footprint: :read(:slippers) },
    Clues { build: :large, footprint: :read(:socks) },
    Clues { build: :small, footprint: :read(:socks) },
    Clues { build: :large, footprint: :waiting },
    Clues { footprint: :read(:socks) },
    Clues { footprint: :faded },
  ].map(clues => Resident.all.filter(it => clues.fit(it)))
  expect fitting == [[:gran], [:dad], [:juno], [:pip], [:dad, :juno], [:juno, :pip], Resident.all]
}

test "in case 1, the toy chest's footprint waits to be read, and the towel's has faded" {
  expect clues_in(1, :toy_chest, has_read_footprint: false)
    == Clues { build: :large, footprint: :waiting }
  expect clues_in(1, :toy_chest) == Clues { build: :large, footprint: :read(:slippers) }
  expect clues_in(1, :towel) == Clues { build: :large, footprint: :faded }
}

test "the hall, the cat and a faint print give no clue, however warm the step away" {
  expect clues_in(1, each(Thing.dial, :door_handle, :sofa, :bath_tap, :wardrobe)) == Clues {}
  expect first_step_warmth(1, :bath_tap).map(it => (it + 50) / 100) == [17]
}

test "in case 2, steps of 0.996° have faded" {
  thing = each(Thing.tape_deck, :bed)
  expect first_step_warmth(2, thing) == [996] and clues_in(2, thing).footprint == :faded
}

test "a tap gives no size, but its footprint can be read" {
  expect clues_in(116, :bath_tap) == Clues { footprint: :read(:slippers) }
}

test "6,392 footprints can be read, and each is its owner's first step after letting go" {
  set_time_limit(5m)
  var count = 0
  for number in 1..=last_case {
    case = invent_case(number)
    marks = Heat.of(case).marks
    steps = marks.filter_map(it => if it.cause is :step(step) { step } else { none })
    for touch in case.evening.touches {
      step = readable_step(touch.thing, case.evening, marks) else continue
      expect steps.first_where(it => it.who == touch.who and it.age <= touch.age) == step
      expect step.place.distance_to(standing_place(touch.thing)) < 9.5
      count += 1
    }
  }

  expect count == 6392
}
