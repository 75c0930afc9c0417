// All that's saved, and what can be rescued from it when it's damaged.
import json { Json, RawJson }
import ../rules/invent { CaseNumber, last_case }
import ./notebook { Notebook }

pub data Progress { open: CaseNumber = 1, notebooks: Map<Int, Notebook> = Map() }
Progress is Json

pub fn Progress.open_case(edit self, number: CaseNumber) {
  // Going to a case changes none of her notes, and begins none.
  claim @open == number and identical(@notebooks, old @notebooks)

  @open = number
}

// The cases that have a row in her list.
pub fn Progress.begun(self) -> List<CaseNumber> {
  claim every number: CaseNumber {
    result.has(number) == (@notebooks.get(number) is some(notebook) and notebook.is_begun())
  }

  claim every i in 1..result.size { result[i - 1] < result[i] }

  var numbers = List<CaseNumber>()
  for number in 1..=last_case {
    invariant every earlier: CaseNumber {
      numbers.has(earlier)
        == (earlier < number and @notebooks.get(earlier) is some(notes) and notes.is_begun())
    }

    if @notebooks.get(number) is some(notebook) and notebook.is_begun() { numbers.push(number) }
  }

  numbers
}

pub fn read_progress(text: Str) -> Progress? { read_fully<Progress>(text) }

// This is `json.try_decode`, except that a name which T doesn't have is damage, at any depth.
// Unlike `decode_strict`, it still takes 1.0 for 1, and by its last argument null for an empty
// list.
fn read_fully<T: Json + Owned>(text: Str) -> T? {
  json.decode_known<T>(text, :known, false, true) catch _ { none }
}

// `lost` has the cases that start afresh, in order. Other notes may be lost too, if there's no
// telling which case they're on, or if that case has notes already.
pub data Salvage {
  progress: Progress = Progress {},
  lost: List<Int> = [],
  has_lost_others: Bool = false,
}

// The two halves of a Progress, which are read apart so that neither can spoil the other.
data OpenCase is Json { open: CaseNumber }
data Entries is Json { notebooks: List<RawJson> = [] }

// Returns none if the text is sound.
pub fn salvage(text: Str) -> Salvage? {
  if read_progress(text) is not none { return none }
  entries = json.try_decode<Entries>(text) else return Salvage { has_lost_others: true }
  var progress = Progress { open: json.try_decode<OpenCase>(text)?.open else 1 }
  var dropped = List<Int?>()
  for entry in entries.notebooks {
    if read_fully<(Int, Notebook)>(entry.text()) is some((number, notebook))
        and not progress.notebooks.has(number) {
      progress.notebooks[number] = notebook
    } else {
      dropped.push(case_named_by(entry))
    }
  }

  lost = List
    .filled_by(last_case, i => i + 1)
    .filter(it => dropped.has(it) and not progress.notebooks.has(it))
  Salvage { progress, lost, has_lost_others: dropped.size > lost.size or has_a_strange_field(text) }
}

// Such a field may have held notes, as "notebook" would.
fn has_a_strange_field(object: Str) -> Bool {
  var fields = json.Parts.of(object)
  loop {
    (name, _) = fields.next_member() else return false
    if name != "open" and name != "notebooks" { return true }
  }
}

fn case_named_by(entry: RawJson) -> Int? {
  parts = try json.try_decode<List<RawJson>>(entry.text())
  json.try_decode<Int>((try parts.first()).text())
}

pub const some_were_lost = "Some of your saved notes couldn't be read."

// What she's told, if any notes were lost.
pub fn Salvage.notice(self) -> Text? {
  others = if @has_lost_others { " Some other notes couldn't be read either." } else { "" }
  match @lost {
    [] if not @has_lost_others => none
    [] if @progress.notebooks.is_empty() =>
      "Your saved notes couldn't be read, so every case starts afresh."
    [] => some_were_lost
    [only] => "Your notes on case {only} couldn't be read, so it starts afresh.{others}"
    else => {
      last = @lost.size - 1
      cases = "{@lost[..last].map(it => "{it}").join(", ")} and {@lost[last]}"
      "Your notes on cases {cases} couldn't be read, so they start afresh.{others}"
    }
  }
}
