// The case that's open, and the player's notes on it, which are kept in the browser.
import storage
import widgets/toasts
import ../heat/heat { Heat }
import ../play/clues { Clues }
import ../play/notebook { Entry, Merit, Notebook }
import ../play/progress { Progress, read_progress, salvage, some_were_lost }
import ../play/settling { answers_of }
import ../rules/invent { CaseNumber, invent_case }
import ../rules/things { Thing }

const saved_key = "house-in-heat"

// What's salvaged stands in for a damaged text. At her next save it takes that text's place, and
// the slot keeps the text aside.
var salvaged = if Storage.get(:local, saved_key) is some(text) { salvage(text) } else { none }

live progress =
  storage.slot(saved_key, @salvaged?.progress else Progress {}, from_text: read_progress)

// A damaged text that she needn't be told about again.
var known_damage = if @salvaged is none { none } else { Storage.get(:local, saved_key) }

task own_up {
  if @salvaged?.notice() is some(notice) { warn(notice) }
}

fn warn(notice: Str) { toasts.show(notice, kind: :warning, duration: 0s) }

// The text may have been damaged since the page opened, and a save is about to set it aside.
fn own_up_before_saving() {
  @progress.read_again()
  damage = if @progress.is_unreadable { Storage.get(:local, saved_key) } else { none }
  if damage is not none and damage != @known_damage { warn(some_were_lost) }
  @known_damage = damage
}

pub live number = @progress.value.open
pub live case = invent_case(@number)
pub live heat = Heat.of(@case)

// The views get these only through the notebook, which keeps them back until the accusation.
live answers = answers_of(@case, @heat.marks)
pub live settled_count = @answers.count(it => it.is_settled)

pub live begun = @progress.value.begun()

pub fn notebook_on(wanted: CaseNumber) -> Notebook {
  @progress.value.notebooks.get(wanted) else Notebook()
}

pub live notebook = notebook_on(@number)
pub live readings = @notebook.readings(@case)
pub live ringed = @notebook.ringed(@case, @heat.marks)
pub live logged = @notebook.logged(@case)
pub live unlogged = @notebook.unlogged(@case)
pub live graded = @notebook.graded(@answers)

pub fn clues_on(thing: Thing) -> Clues { @notebook.clues(thing, @case, @heat.marks) }

pub fn has_earned(merit: Merit) -> Bool { @notebook.has_earned(merit, @case, @answers) }

pub fn write(entry: Entry) {
  open = @number
  own_up_before_saving()
  @progress.change(it => it.notebooks.get_or_insert(open, Notebook()).write(entry))
}

pub fn open_case(next: CaseNumber) {
  own_up_before_saving()
  @progress.change(it => it.open_case(next))
}

pub fn start_over() {
  open = @number
  own_up_before_saving()
  @progress.change(it => { _ = it.notebooks.swap_remove(open) })
}
