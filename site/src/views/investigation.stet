// The screen on which a case is worked out.
import ../play/words { advice }
import ../state/acting
import ../state/fingers
import ../state/game
import ../state/inspection
import ../state/replay
import ../state/walk
import ./chart { Chart }
import ./finding { LatestFinding }
import ./plan { Plan }
import ./quirks { Quirks }
import ./statements { Statements }
import ./timeline { Timeline }
import ./viewfinder { Viewfinder }

pub view Investigation() {
  task arrive {
    walk.return_to_hall()
    acting.forget_finding()
    inspection.aim_ahead()
    replay.pause()
  }

  <div class="spread">
    <div class="stage">
      // Fingers are counted here, since one may land on a ring or the plan. If its ring goes out
      // of view, it may leave and be lifted elsewhere.
      <div
        class="picture-area"
        on.pointerdown={fingers.land(event)}
        on.pointerup={fingers.lift(event)}
        on.pointercancel={fingers.lift(event)}
        on.pointerleave={fingers.lift(event)}
      >
        <p class="advice" role="status">{advice(game.readings)}</p>
        <Viewfinder/>
        <div class="plan-holder"><Plan/></div>
      </div>
      <LatestFinding/>
    </div>
    <aside class="notebook" aria-label="Notebook">
      // The hints come first, so that they stay beside the picture as the timeline grows.
      <Quirks/>
      <Statements/>
      <Timeline/>
      <Chart/>
    </aside>
  </div>
}
