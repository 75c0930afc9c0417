import widgets/dialog
import ./state/game
import ./views/case_picker { CasePicker }
import ./views/investigation { Investigation }
import ./views/replay { Replay }
import ./views/verdict { Verdict }
import ./state/walk

view Page() {
  <main
    class="page dark"
    on.keydown={if game.notebook.accused is none { walk.press(event) }}
    on.keyup={walk.release(event)}
  >
    <header>
      <h1>"The House in " <span>"Heat"</span></h1>
      <CasePicker/>
    </header>
    if game.notebook.accused is some(accused) {
      <div class="spread" key={game.number}>
        <Replay/>
        <aside class="notebook" aria-label="Verdict"><Verdict accused={accused}/></aside>
      </div>
    } else {
      <Investigation key={game.number}/>
    }
    <dialog.ConfirmDialog/>
  </main>
}
