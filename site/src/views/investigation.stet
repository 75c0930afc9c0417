// The screen on which a case is worked out.
import ../play/words { advice }
import ../state/game
import ../state/inspection
import ../state/replay
import ../state/walk
import ./finding { LatestFinding }
import ./plan { Plan }
import ./quirks { Quirks }
import ./statements { Statements }
import ./timeline { Timeline }
import ./viewfinder { Viewfinder }

pub view Investigation() {
  task arrive {
    walk.return_to_hall()
    inspection.forget()
    replay.pause()
  }

  <div class="spread">
    <div class="stage">
      <div class="scene">
        <p class="advice" role="status">{advice(game.readings)}</p>
        <Viewfinder/>
        <div class="plan-holder"><Plan/></div>
      </div>
      <LatestFinding/>
    </div>
    <aside class="notebook" aria-label="Notebook">
      <Statements/>
      <Timeline/>
      <Quirks/>
    </aside>
  </div>
}
