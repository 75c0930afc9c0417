// The case that's open, and the player's notes on it.
import ../heat/heat { Heat }
import ../play/clues { Clues }
import ../play/notebook { Entry, Merit, Notebook }
import ../play/settling { answers_of }
import ../rules/invent { CaseNumber, invent_case }
import ../rules/things { Thing }
import ./saving

pub live number = saving.progress.open
pub live case = invent_case(@number)
pub live heat = Heat.of(@case)

// The views get these only through the notebook, which keeps them back until the accusation.
live answers = answers_of(@case, @heat.marks)
pub live settled_count = @answers.count(it => it.is_settled)

pub live begun = saving.progress.begun()

pub fn notebook_on(wanted: CaseNumber) -> Notebook {
  saving.progress.notebooks.get(wanted) else Notebook()
}

pub live notebook = notebook_on(@number)
pub live readings = @notebook.readings(@case)
pub live ringed = @notebook.ringed(@case, @heat.marks)
pub live logged = @notebook.logged(@case)
pub live unlogged = @notebook.unlogged(@case)
pub live graded = @notebook.graded(@answers)

pub fn clues_on(thing: Thing) -> Clues { @notebook.clues(thing, @case, @heat.marks) }

pub fn has_earned(merit: Merit) -> Bool { @notebook.has_earned(merit, @case, @answers) }

pub fn write(entry: Entry) {
  open = @number
  saving.change(it => it.notebooks.get_or_insert(open, Notebook()).write(entry))
}

pub fn open_case(next: CaseNumber) { saving.change(it => it.open_case(next)) }

pub fn start_over() {
  open = @number
  saving.change(it => { _ = it.notebooks.swap_remove(open) })
}
