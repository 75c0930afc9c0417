import ../rules/examples { dads_evening }

fn dads_case() -> Case { Case.of(dads_evening()) else panic("it's fair") }

fn notebook_of(entries: [Entry]) -> Notebook {
  var notebook = Notebook()
  for entry in entries { notebook.write(entry) }
  notebook
}

fn merits(entries: [Entry]) -> List<Merit> {
  Merit.all.filter(merit => notebook_of(entries).has_earned(merit, dads_case()))
}

test "readings are listed once each, from the oldest, after the dial and before the undated" {
  notebook =
    notebook_of([:thing(:bed), :thing(:radio), :thing(:piano), :thing(:dial), :thing(:radio)])
  expect notebook.readings(dads_case()).map(it => it.thing) == [:dial, :piano, :radio, :bed]
}

test "an alibi only counts as dated once its quirk is logged" {
  read: List<Entry> = [:thing(:dial), :thing(:armchair), :thing(:fridge), :thing(:radio)]
  expect merits(read) == []
  expect merits(read + [:quirk(:flue)]) == [:alibis]
  expect merits(read[1..].list() + [:quirk(:flue)]) == []
  expect merits(read + [:quirk(:flue), :quirk(:hall_pipe), :accusation(:dad)]) == Merit.all
}

test "a wrong accusation can't be taken back" {
  expect merits([:accusation(:pip), :accusation(:dad), :quirk(:flue), :quirk(:hall_pipe)]) == []
}

test "a notebook reads back as it was saved" (entries: List<Entry>) {
  expect json.decode<Notebook>(json.encode(notebook_of(entries))) == notebook_of(entries)
}
