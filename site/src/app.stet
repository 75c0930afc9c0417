import widgets/dialog
import widgets/toasts
import ./state/acting
import ./state/fingers
import ./state/game
import ./state/inspection
import ./state/presses
import ./state/walk
import ./views/case_picker { CasePicker }
import ./views/help { Help }
import ./views/investigation { Investigation }
import ./views/replay { Replay }
import ./views/verdict { Verdict }

// Neither of these can be undone, so the page takes no single press as enough for one.
claim before game.start_over() { dialog.confirm returned true }
claim before game.write(entry) { entry is not :accusation(_) or dialog.confirm returned true }

// Nothing else changes what's saved.
claim never uses Storage.set except [game.write, game.open_case, game.start_over]

// No deed gets round the guard in `carry_out`, which stops it during a pinch.
claim before walk.direct(_) { fingers.is_pinching returned false }

claim before game.write(entry) {
  entry is not (:thing(_) | :footprint(_) | :quirk(_)) or fingers.is_pinching returned false
}

fn press(event: KeyEvent) {
  if game.notebook.accused is not none or event.ctrl or event.meta or event.alt { return }
  if event.code != "KeyE" { return walk.press(event) }
  if not event.repeat { acting.carry_out(inspection.deed_at(inspection.aim)) }
}

view Page() {
  <main
    class="page dark"
    on.pointerdown={presses.land(event)}
    on.pointerup={presses.lift(event)}
    on.keydown={press(event)}
    on.keyup={walk.release(event)}
  >
    <header>
      <h1>"The House in " <span>"Heat"</span></h1>
      <CasePicker/>
      <Help/>
    </header>
    if game.notebook.accused is some(accused) {
      <div class="spread" key={game.number}>
        <Replay/>
        <aside class="notebook" aria-label="Verdict"><Verdict accused={accused}/></aside>
      </div>
    } else {
      <Investigation key={game.number}/>
    }
    <dialog.ConfirmDialog/>
    <toasts.ToastList/>
  </main>
}
