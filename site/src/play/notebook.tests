import ../heat/heat { Heat }
import ../rules/examples { dads_evening }
import ../rules/invent { CaseNumber, invent_case }
import ./chart { Column }
import ./samples { notebook_of, reading_everything }
import ./settling { answers_of }

fn dads_case() -> Case { Case.of(dads_evening()) else panic("it's fair") }

fn merits(entries: [Entry]) -> List<Merit> {
  answers = answers_of(dads_case(), Heat.of(dads_case()).marks)
  Merit.all.filter(merit => notebook_of(entries).has_earned(merit, dads_case(), answers))
}

test "readings are listed once each, from the oldest, after the dial and before the undated" {
  notebook =
    notebook_of([:thing(:bed), :thing(:radio), :thing(:piano), :thing(:dial), :thing(:radio)])
  expect notebook.readings(dads_case()).map(it => it.thing) == [:dial, :piano, :radio, :bed]
}

test "an alibi only counts as dated once its quirk is logged" {
  read: List<Entry> = [:thing(:dial), :thing(:armchair), :thing(:fridge), :thing(:radio)]
  expect merits(read) == []
  expect merits(read + [:quirk(:flue)]) == [:alibis]
  expect merits(read[1..].list() + [:quirk(:flue)]) == []
  expect merits(read + [:quirk(:flue), :quirk(:hall_pipe), :accusation(:dad)])
    == [:culprit, :alibis, :quirks]
}

test "a wrong accusation can't be taken back" {
  expect merits([:accusation(:pip), :accusation(:dad), :quirk(:flue), :quirk(:hall_pipe)]) == []
}

test "a notebook reads back as it was saved" (entries: List<Entry>) {
  expect json.decode<Notebook>(json.encode(notebook_of(entries))) == notebook_of(entries)

  // With everything read, every placing takes.
  full = notebook_of(reading_everything() + entries)
  expect json.decode<Notebook>(json.encode(full)) == full
}

test "a thing that she has read can be placed, moved, replaced and taken out, until she accuses" {
  (first, last) =
    (Square { resident: :gran, column: :before }, Square { resident: :dad, column: :after })
  var notebook = notebook_of([:thing(:dial), :thing(:radio)])
  steps: List<(Entry, Thing?, Thing?)> = [
    (:placing(first, :radio), :radio, none),
    (:placing(first, :bed), :radio, none),
    (:placing(last, :radio), none, :radio),
    (:placing(last, :radio), none, :radio),
    (:placing(last, :dial), none, :dial),
    (:placing(first, :radio), :radio, :dial),
    (:placing(last, none), :radio, none),
    (:accusation(:pip), :radio, none),
    (:placing(last, :radio), :radio, none),
  ]

  for (entry, in_first, in_last) in steps {
    notebook.write(entry)
    expect (notebook.chart.thing_in(first), notebook.chart.thing_in(last)) == (in_first, in_last)
  }
}

// Each row is a resident's, from before the bang to after it.
fn is_retraced(number: CaseNumber, rows: List<List<Thing?>>, accused: Resident) -> Bool {
  var notebook = notebook_of(reading_everything())
  for i, resident in Resident.all {
    for j, column in Column.all {
      notebook.write(:placing(Square { resident, column }, rows[i][j]))
    }
  }

  notebook.write(:accusation(accused))
  case = invent_case(number)
  notebook.has_earned(:retraced, case, answers_of(case, Heat.of(case).marks))
}

test "in case 1, the fourth star takes the ten settled squares, whatever else she does" {
  var rows: List<List<Thing?>> = [
    [none, :basin, :piano],
    [:toy_chest, :dial, :radio],
    [:towel, :biscuit_jar, :cabinet],
    [none, :armchair, :window_seat],
  ]

  expect is_retraced(1, rows, :dad) and is_retraced(1, rows, :pip)
  rows[0][0] = :sofa
  expect is_retraced(1, rows, :dad)
  rows[2][0] = none
  expect not is_retraced(1, rows, :dad)
  (rows[1][0], rows[2][0]) = (some(:towel), some(:toy_chest))
  expect not is_retraced(1, rows, :dad)
}

test "in case 49, five squares earn it, whichever way round the two seats go" {
  (grans, pips) = each((Thing.toy_chest, Thing.window_seat), (:window_seat, :toy_chest))
  rows: List<List<Thing?>> = [
    [none, grans, :towel],
    [none, :dial, :radio],
    [none, :biscuit_jar, none],
    [none, pips, :tape_deck],
  ]

  expect is_retraced(49, rows, :dad)
}
