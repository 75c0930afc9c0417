import ./state/walk
import ./views/plan { Plan }
import ./views/viewfinder { Viewfinder }

view Page() {
  <main class="page dark" on.keydown={walk.press(event)} on.keyup={walk.release(event)}>
    <h1>"The House in Heat"</h1>
    <Viewfinder/>
    <div class="plan-holder"><Plan/></div>
  </main>
}
