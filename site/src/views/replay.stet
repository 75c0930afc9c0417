// The last ten minutes, in ordinary light.
import browser
import ./backdrop

pub view Replay() {
  <div class="stage">
    <canvas
      class="replay"
      width={backdrop.width}
      height={backdrop.height}
      role="img"
      aria-label="The house from above, with the lights on"
      on.mount={element.get_context("2d")?.draw_image(backdrop.lit_house(), 0, 0)}
    ></canvas>
  </div>
}
