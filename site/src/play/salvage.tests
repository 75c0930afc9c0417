import ../rules/invent { CaseNumber }
import ./chart { Square }
import ./notebook { Entry }
import ./samples { notebook_of, saved_text, saved_text_of }

// What can happen to one case's notes.
table Damage | spoiled: Str {
  thing      | `{"things":["dail"]}`
  quirk      | `{"quirks":["flu"]}`
  resident   | `{"accused":"mum"}`
  twice      | `{"things":["dial","dial"]}`
  two_fields | `{"accused":"dad","accused":"pip"}`
  footprint  | `{"footprints":["raido"]}`
  column     | `{"chart":{"squares":[[{"resident":"dad","column":"later"},"dial"]]}}`
  two_places | `{"chart":{"squares":[[{"resident":"dad","column":"bang"},"dial"],[{"resident":"pip","column":"bang"},"dial"]]}}`
  no_list    | `{"believed":7}`
  half_pair  | `{"things":["\ud800"]}`
  list       | `[]`
  text       | `"notes"`
  null       | `null`
}

table BadOpen | text: Str {
  zero        | `0`
  too_high    | `1000`
  huge        | `99999999999999999999999`
  fraction    | `1.5`
  quoted      | `"2"`
  null        | `null`
  twice       | `2,"open":3`
}

type Open = sound(CaseNumber) | bad(BadOpen)
type Notes = sound(List<Entry>) | damaged(Damage)

test "whatever else is damaged, each sound notebook is kept, and just the others are named" (
  open: Open,
  cases: Map<CaseNumber, Notes>,
) {
  var expected = Salvage {}, entries = List<Text>()
  for number, notes in cases {
    match notes {
      :sound(written) => {
        notebook = notebook_of(written)
        entries.push("[{number},{json.encode(notebook)}]")
        expected.progress.notebooks[number] = notebook
      }
      :damaged(damage) => {
        entries.push("[{number},{damage.spoiled}]")
        expected.lost.push(number)
      }
    }
  }

  expected.lost.sort()
  match open {
    :bad(bad) => expect salvage_from(saved_text_of(bad.text, entries)) == expected
    :sound(number) => {
      expected.progress.open = number
      found = salvage_from(saved_text_of("{number}", entries))
      expect found == if expected.lost.is_empty() { none } else { some(expected) }
    }
  }
}

test "notes that belong to no case, or to one that has some, are lost without harming the rest" {
  stray = each(`["two",{}]`, `[]`, `7`, `null`, `[5000,7]`, `[3,{}]`, `[3,7]`)
  found =
    salvage_from(saved_text_of("3", [`[3,{"accused":"dad"}]`, stray])) else panic("it's damaged")
  expect found.progress.open == 3 and found.progress.notebooks.keys() == [3]
  expect found.progress.notebooks.get(3)?.accused == :dad
  expect found.lost == [] and found.has_lost_others
}

test "a text with no list of notebooks to read gives a fresh start, and owns up to the loss" {
  text = each("", "not notes", "null", "[]", `{"notebooks":7}`, `{"open":2,"notebooks":[[1,{"thi`)
  expect salvage_from(text) == Salvage { has_lost_others: true }
}

// Each way to damage one object in a text, at any depth: misspelling a name in it, or adding one.
fn with_a_strange_name(text: Str) -> List<Text> {
  var spoiled = List<Text>()
  for at in 0..text.size {
    (before, after) = (text[..at], text[at..])
    if after.starts_with(`":`) { spoiled.push("{before}x{after}") }
    if after.starts_with("}") { spoiled.push(before + `,"x":null` + after) }
  }

  spoiled
}

// Its chart starts with a thing in it, so that its text has objects at every depth.
fn charted_notebook(written: List<Entry>) -> Notebook {
  start: List<Entry> = [:thing(:dial), :placing(Square { resident: :dad, column: :bang }, :dial)]
  notebook_of(start + written)
}

test "a name that was never saved, anywhere in a case's notes, costs just that case" (
  first: List<Entry>,
  second: List<Entry>,
) {
  kept = charted_notebook(second)
  expected = Salvage {
    progress: Progress { open: 7, notebooks: Map.of([kept], it => (2, it)) },
    lost: [1],
  }

  for notes in with_a_strange_name(json.encode(charted_notebook(first))) {
    expect salvage_from(saved_text(7, [(1, notes), (2, json.encode(kept))])) == expected
  }
}

test "a name that was never saved, outside the notes, is owned up to and costs no case" (
  written: List<Entry>,
) {
  progress = Progress { open: 7, notebooks: Map.of([charted_notebook(written)], it => (2, it)) }
  text = json.encode(progress)
  expect salvage_from(text) is none
  for stray in [`"x":null`, `"Open":1`, `"":[]`, `"\ud800":1`, `"x":1,"x":2`, `"things":["dial"]`] {
    for spoiled in [`{` + stray + "," + text[1..], text[..text.size - 1] + "," + stray + "}"] {
      expect salvage_from(spoiled) == Salvage { progress, has_lost_others: true }
    }
  }
}

test "what an earlier page could read with nothing lost is still sound" {
  notes = each(`{}`, `{"things":null}`, `{"accused":null}`, `{"chart":{}}`, `{"th\u0069ngs":[]}`)
  expect salvage_from(saved_text_of(each("1", "1.0"), ["[1,{notes}]"])) is none
}

fn notice_for(entries: [Text]) -> Text? { salvage_from(saved_text_of("0", entries))?.notice() }

test "the notice names every case that starts afresh, and comes only if notes were lost" {
  expect notice_for([`[1,{}]`]) is none
  expect notice_for([`[9,7]`, `[1,{}]`, `[2,7]`, `[40]`])
    == "Your notes on cases 2, 9 and 40 couldn't be read, so they start afresh."
  expect notice_for([`[1,{}]`, `7`]) == "Some of your saved notes couldn't be read."
  expect notice_for([`[2,7]`, `7`])
    == "Your notes on case 2 couldn't be read, so it starts afresh."
      + " Some other notes couldn't be read either."
}
