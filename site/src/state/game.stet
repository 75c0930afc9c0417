// The case that's open, and the player's notes on it, which are kept in the browser.
import storage
import ../heat/heat { Heat }
import ../play/clues { Clues }
import ../play/notebook { Entry, Merit, Notebook }
import ../play/progress { Progress, salvage }
import ../play/settling { answers_of }
import ../rules/invent { CaseNumber, invent_case }
import ../rules/things { Thing }

const saved_key = "house-in-heat"

// What's salvaged stands in for a damaged text. At her next save it takes that text's place, and
// the slot keeps the text aside.
pub var salvaged = if Storage.get(:local, saved_key) is some(text) { salvage(text) } else { none }
live progress = storage.slot(saved_key, @salvaged?.progress else Progress {})

pub live number = @progress.value.open
pub live case = invent_case(@number)
pub live heat = Heat.of(@case)

// The views get these only through the notebook, which keeps them back until the accusation.
live answers = answers_of(@case, @heat.marks)
pub live settled_count = @answers.count(it => it.is_settled)

pub live begun = @progress.value.begun()

pub fn notebook_on(wanted: CaseNumber) -> Notebook {
  @progress.value.notebooks.get(wanted) else Notebook()
}

pub live notebook = notebook_on(@number)
pub live readings = @notebook.readings(@case)
pub live ringed = @notebook.ringed(@case, @heat.marks)
pub live logged = @notebook.logged(@case)
pub live unlogged = @notebook.unlogged(@case)
pub live graded = @notebook.graded(@answers)

pub fn clues_on(thing: Thing) -> Clues { @notebook.clues(thing, @case, @heat.marks) }

pub fn has_earned(merit: Merit) -> Bool { @notebook.has_earned(merit, @case, @answers) }

pub fn write(entry: Entry) {
  open = @number
  @progress.change(it => it.notebooks.get_or_insert(open, Notebook()).write(entry))
}

pub fn open_case(next: CaseNumber) { @progress.change(it => it.open_case(next)) }

pub fn start_over() {
  open = @number
  @progress.change(it => { _ = it.notebooks.swap_remove(open) })
}
