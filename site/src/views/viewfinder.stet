// The view through the thermal camera.
import browser
import ../state/inspection
import ../state/presses
import ../state/walk
import ./overlays { Meter, Rings, Scale }
import ./screen { keep_painted }

pub view Viewfinder() {
  <div id="viewfinder" class="viewfinder" on.pointerleave={inspection.aim_ahead()}>
    <presses.Picture
      class="picture"
      role="img"
      aria-label="The thermal view of the {walk.walker.room().label}"
      on.mount={await keep_painted(element.as<HTMLCanvasElement>() else panic("it's a canvas"))}
    />
    <Meter/>
    <Rings/>
    <Scale/>
  </div>
}
