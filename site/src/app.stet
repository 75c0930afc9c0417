import browser
import ./heat/heat { Heat }
import ./picture/camera { Camera }
import ./picture/thermal { Imager }
import ./rules/invent { invent_case }
import ./rules/space { point }
import ./views/screen { Screen }

fn show_hall(canvas: HTMLCanvasElement) {
  var imager = Imager(Heat.of(invent_case(1))), screen = Screen(1280)
  screen.show(canvas, edit imager, Camera(point(215, 500, 150), -0.25, -0.3, 0.6))
}

view Page() {
  <main>
    <h1>"The House in Heat"</h1>
    <canvas role="img" aria-label="The thermal view" on.mount={show_hall(element)}></canvas>
  </main>
}
