// Notebooks and saved texts, for the other tests to share.
import ../rules/things { Thing }
import ./notebook { Entry, Notebook }

pub fn notebook_of(entries: [Entry]) -> Notebook {
  var notebook = Notebook()
  for entry in entries { notebook.write(entry) }
  notebook
}

pub fn reading_everything() -> List<Entry> { Thing.all.map(it => Entry.thing(it)) }

// Each case's notes are given as JSON, so they can be damaged, or as an earlier page wrote them.
pub fn saved_text(open: Int, cases: [(Int, Text)]) -> Text {
  saved_text_of("{open}", cases.map(((number, notes)) => "[{number},{notes}]"))
}

// This takes any JSON at all for the open case, and for each entry in the list of notebooks.
pub fn saved_text_of(open: Str, entries: [Text]) -> Text {
  `{"open":` + open + `,"notebooks":[` + entries.join(",") + "]}"
}
