import ../rules/examples { dads_evening }

fn dads_case() -> Case { Case.of(dads_evening()) else panic("it's fair") }

fn notebook_of(entries: [Entry]) -> Notebook {
  var notebook = Notebook()
  for entry in entries { notebook.write(entry) }
  notebook
}

fn merits(entries: [Entry]) -> List<Merit> {
  Merit.all.filter(merit => notebook_of(entries).has_earned(merit, dads_case()))
}

test "readings are listed once each, from the oldest, after the dial and before the undated" {
  notebook =
    notebook_of([:thing(:bed), :thing(:radio), :thing(:piano), :thing(:dial), :thing(:radio)])
  expect notebook.readings(dads_case()).map(it => it.thing) == [:dial, :piano, :radio, :bed]
}

test "an alibi only counts as dated once its quirk is logged" {
  read: List<Entry> = [:thing(:dial), :thing(:armchair), :thing(:fridge), :thing(:radio)]
  expect merits(read) == []
  expect merits(read + [:quirk(:flue)]) == [:alibis]
  expect merits(read[1..].list() + [:quirk(:flue)]) == []
  expect merits(read + [:quirk(:flue), :quirk(:hall_pipe), :accusation(:dad)]) == Merit.all
}

test "a wrong accusation can't be taken back" {
  expect merits([:accusation(:pip), :accusation(:dad), :quirk(:flue), :quirk(:hall_pipe)]) == []
}

test "a notebook reads back as it was saved" (entries: List<Entry>) {
  expect json.decode<Notebook>(json.encode(notebook_of(entries))) == notebook_of(entries)

  // With everything read, every placing takes.
  full = notebook_of(Thing.all.map(it => Entry.thing(it)) + entries)
  expect json.decode<Notebook>(json.encode(full)) == full
}

test "a thing that she has read can be placed, moved, replaced and taken out, until she accuses" {
  (first, last) =
    (Square { resident: :gran, column: :before }, Square { resident: :dad, column: :after })
  var notebook = notebook_of([:thing(:dial), :thing(:radio)])
  steps: List<(Entry, Thing?, Thing?)> = [
    (:placing(first, :radio), :radio, none),
    (:placing(first, :bed), :radio, none),
    (:placing(last, :radio), none, :radio),
    (:placing(last, :radio), none, :radio),
    (:placing(last, :dial), none, :dial),
    (:placing(first, :radio), :radio, :dial),
    (:placing(last, none), :radio, none),
    (:accusation(:pip), :radio, none),
    (:placing(last, :radio), :radio, none),
  ]

  for (entry, in_first, in_last) in steps {
    notebook.write(entry)
    expect (notebook.chart.thing_in(first), notebook.chart.thing_in(last)) == (in_first, in_last)
  }
}
