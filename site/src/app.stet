import widgets/dialog
import widgets/toasts
import ./state/game
import ./state/inspection
import ./state/presses
import ./state/walk
import ./views/case_picker { CasePicker }
import ./views/help { Help }
import ./views/investigation { Investigation }
import ./views/replay { Replay }
import ./views/verdict { Verdict }

// Neither of these can be undone, so the page takes no single press as enough for one.
claim before game.start_over() { dialog.confirm returned true }
claim before game.write(entry) { entry is not :accusation(_) or dialog.confirm returned true }

// Nothing else changes what's saved.
claim never uses Storage.set except [game.write, game.open_case, game.start_over]

fn press(event: KeyEvent) {
  if game.notebook.accused is not none or event.ctrl or event.meta or event.alt { return }
  if event.code != "KeyE" { walk.press(event) } else if not event.repeat { inspection.pick() }
}

view Page() {
  <main
    class="page dark"
    on.pointerdown={presses.land(event)}
    on.pointerup={presses.lift(event)}
    on.keydown={press(event)}
    on.keyup={walk.release(event)}
  >
    <header>
      <h1>"The House in " <span>"Heat"</span></h1>
      <CasePicker/>
      <Help/>
    </header>
    if game.notebook.accused is some(accused) {
      <div class="spread" key={game.number}>
        <Replay/>
        <aside class="notebook" aria-label="Verdict"><Verdict accused={accused}/></aside>
      </div>
    } else {
      <Investigation key={game.number}/>
    }
    <dialog.ConfirmDialog/>
    <toasts.ToastList/>
  </main>
}
