// The case that's open, and the player's notes on it, which are kept in the browser.
import json { Json }
import storage
import ../heat/heat { Heat }
import ../play/notebook { Entry, Notebook }
import ../rules/invent { CaseNumber, invent_case }

data Progress { open: CaseNumber = 1, notebooks: Map<Int, Notebook> = Map() }
Progress is Json

live progress = storage.slot("house-in-heat", Progress {})

pub live number = @progress.value.open
pub live case = invent_case(@number)
pub live heat = Heat.of(@case)

pub live notebook = @progress.value.notebooks.get(@number) else Notebook()
pub live readings = @notebook.readings(@case)
pub live logged = @notebook.logged(@case)
pub live unlogged = @notebook.unlogged(@case)

pub fn write(entry: Entry) {
  open = @number
  @progress.change(it => it.notebooks.get_or_insert(open, Notebook()).write(entry))
}

pub fn open_case(next: CaseNumber) { @progress.change(it => it.open = next) }

pub fn start_over() {
  open = @number
  @progress.change(it => { _ = it.notebooks.swap_remove(open) })
}
