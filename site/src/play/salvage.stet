// Damage to the saved text: what counts as damage, what can be rescued, and what she's told.
import json { Json, RawJson }
import ../rules/invent { last_case }
import ./notebook { Notebook }
import ./progress { NotebooksAlone, OpenAlone, Progress }

pub fn read_progress(text: Str) -> Progress? { read_fully<Progress>(text) }

// This is `json.try_decode`, except that a name which T doesn't have is damage, at any depth.
// Unlike `decode_strict`, it takes all else that earlier pages did, such as 1.0 for 1.
fn read_fully<T: Json + Owned>(text: Str) -> T? {
  json.decode_known<T>(
    text,
    :known,
    accepts_quoted_numbers: false,
    accepts_null_as_empty: true,
  ) catch _ {
    none
  }
}

// `lost` has the cases that start afresh, in order. Other notes may be lost too, if there's no
// telling which case they're on, or if that case has notes already.
pub data Salvage {
  progress: Progress = Progress {},
  lost: List<Int> = [],
  has_lost_others: Bool = false,
}

// Returns none if the text is sound.
pub fn salvage_from(text: Str) -> Salvage? {
  if read_progress(text) is not none { return none }
  entries = json.try_decode<NotebooksAlone>(text)?.notebooks
    else return Salvage { has_lost_others: true }
  var progress = Progress { open: json.try_decode<OpenAlone>(text)?.open else 1 }
  var dropped = List<Int?>()
  for entry in entries {
    if read_fully<(Int, Notebook)>(entry.text()) is some((number, notebook))
        and not progress.notebooks.has(number) {
      progress.notebooks[number] = notebook
    } else {
      dropped.push(case_named_by(entry))
    }
  }

  lost = List
    .filled_by(last_case, i => i + 1)
    .filter(it => dropped.has(it) and not progress.notebooks.has(it))
  Salvage { progress, lost, has_lost_others: dropped.size > lost.size or has_a_strange_field(text) }
}

// Such a field may have held notes, as "notebook" would.
fn has_a_strange_field(text: Str) -> Bool {
  saved = names_in(json.encode(Progress {}))
  names_in(text).any(it => not saved.has(it))
}

fn names_in(object: Str) -> List<Text> {
  var members = json.Parts.of(object), names = List<Text>()
  while members.next_member() is some((name, _)) { names.push(name) }
  names
}

fn case_named_by(entry: RawJson) -> Int? {
  parts = try json.try_decode<List<RawJson>>(entry.text())
  json.try_decode<Int>((try parts.first()).text())
}

const some_were_lost = "Some of your saved notes couldn't be read."

// What she's told as the page loads, if any notes were lost.
pub fn Salvage.notice(self) -> Text? {
  others = if @has_lost_others { " Some other notes couldn't be read either." } else { "" }
  match @lost {
    [] if not @has_lost_others => none
    [] if @progress.notebooks.is_empty() =>
      "Your saved notes couldn't be read, so every case starts afresh."
    [] => some_were_lost
    [only] => "Your notes on case {only} couldn't be read, so it starts afresh.{others}"
    else => {
      last = @lost.size - 1
      cases = "{@lost[..last].map(it => "{it}").join(", ")} and {@lost[last]}"
      "Your notes on cases {cases} couldn't be read, so they start afresh.{others}"
    }
  }
}

// What she's told as a save sets a damaged text aside, unless she has heard of that one already.
pub fn notice_at_saving(damaged: Text?, known: Text?) -> Text? {
  if damaged is none or damaged == known { none } else { some_were_lost }
}
