import ../heat/heat { Heat }
import ../rules/invent { CaseNumber, invent_case, last_case }
import ./clues { Clues }

fn settled_in(number: CaseNumber, column: Column) -> List<Text> {
  case = invent_case(number)
  answers_of(case, Heat.of(case).marks)
    .filter(it => it.is_settled and it.square.column == column)
    .map(it => "{it.square.resident.label} {it.touch.thing.name}")
}

test "in case 1, all is settled but Gran's and Pip's squares before the bang" {
  expect settled_in(1, :before) == ["Dad toy_chest", "Juno towel"]
  expect settled_in(1, :bang) == ["Gran basin", "Dad dial", "Juno biscuit_jar", "Pip armchair"]
  expect settled_in(1, :after) == ["Gran piano", "Dad radio", "Juno cabinet", "Pip window_seat"]
}

test "in case 2, the fridge door is Dad's, since the other large print is Juno's" {
  expect Column.all.map(it => settled_in(2, it).size) == [0, 4, 4]
  expect settled_in(2, :after).has("Dad fridge") and settled_in(2, :after).has("Juno cabinet")

  case = invent_case(2)
  expect [Thing.fridge, :cabinet].map(it => clues_on(it, case.evening, Heat.of(case).marks, true))
    == [
      Clues { build: :large, footprint: :faded },
      Clues { build: :large, footprint: :read(:socks) },
    ]
}

test "in case 49, nothing tells Gran's seat from Pip's" {
  expect settled_in(49, :before) == []
  expect settled_in(49, :bang) == ["Dad dial", "Juno biscuit_jar"]
  expect settled_in(49, :after) == ["Gran towel", "Dad radio", "Pip tape_deck"]
}

test "prints that can't all be given out force nothing" {
  radio = Exhibit { thing: :radio, column: :after, suspects: [:dad] }
  expect is_forced(:dad, :radio, [radio]) and not is_forced(:dad, :radio, [])
  expect not is_forced(:dad, :radio, [radio, Exhibit { ..radio, thing: :bed }])
}

// The rest is a plain model of the rule. It goes by what the notebook shows, and tries every way to
// fill in a column, with or without gaps.
table has_pair(resident: Resident, clue: Str) -> Bool {
  :gran or :pip | "small"    => true
  :dad or :juno | "large"    => true
  :gran or :dad | "slippers" => true
  :juno or :pip | "socks"    => true
  _             | _          => false
}

data Seen { thing: Thing, column: Column, clues: List<Text> }

fn seen_in(case: Case, marks: [Mark]) -> List<Seen> {
  readings = Thing.all.map(it => reading_of(case.evening, it, case.evening.quirks))
  dial = readings[0].period else panic("the dial has a date")
  readings.filter(it => it.print == :human and it.thing != :door_handle).map(reading => {
    date = reading.period else panic("nothing is skewed")
    found = clues_on(reading.thing, case.evening, marks, true)
    var clues = List<Text>()
    if found.build is some(build) { clues.push(build.name) }
    if found.footprint is some(:read(footwear)) { clues.push(footwear.name) }
    side = if date.middle() > dial.middle() { Column.before } else { :after }
    Seen { thing: reading.thing, column: if date.gap_to(dial) == 0 { :bang } else { side }, clues }
  })
}

fn agreed_column(case: Case, prints: [Seen]) -> List<Thing?> {
  var fillings = List<List<Thing?>>()
  for code in 0..5 * 5 * 5 * 5 {
    picks = [code % 5, code / 5 % 5, code / 25 % 5, code / 125].map(it => prints.get(it))
    filling = picks.map(it => it?.thing)
    is_possible = prints.all(print => filling.count(it => it == print.thing) == 1)
      and Resident.all.all(resident => {
        print = picks[Int(resident)] else return true
        print.clues.all(it => has_pair(resident, it))
          and (print.column != :bang
            or print.thing == :dial
            or case.evening.alibi_of(resident).fits(print.thing))
      })

    if is_possible { fillings.push(filling) }
  }

  List.filled_by(4, i => if fillings.all(it => it[i] == fillings[0][i]) {
    fillings[0][i]
  } else {
    none
  })
}

test "in every case, the settled squares are those that the house forces, and 9,356 in all" {
  set_time_limit(10m)
  var counts = List<Int>()
  for number in 1..=last_case {
    case = invent_case(number)
    marks = Heat.of(case).marks
    (answers, seen) = (answers_of(case, marks), seen_in(case, marks))
    expect answers.size == 12
    for i, column in Column.all {
      agreed = agreed_column(case, seen.filter(it => it.column == column))
      for resident in Resident.all {
        answer = answers.first_where(it => it.square == Square { resident, column })
          else panic("every square has an answer")
        expect answer.touch == case.evening.touches_by(:person(resident))[i]
        expect agreed[Int(resident)]
          == if answer.is_settled { some(answer.touch.thing) } else { none }
      }
    }

    expect answers.any(
      it => it.is_settled and it.square == Square { resident: case.culprit, column: :bang }
    )
    counts.push(answers.count(it => it.is_settled))
  }

  expect counts.sum() == 9356 and counts.min() == 4 and counts.count(it => it == 12) == 117
}
