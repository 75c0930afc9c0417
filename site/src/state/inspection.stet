// What happens when the player picks something out of the thermal view.
import ../picture/camera { Camera }
import ../play/sight { close_up, sighting_at, targets_in }
import ../rules/sources { Quirk }
import ../rules/things { Thing }
import ./fingers
import ./game
import ./walk

pub type Topic = thing(Thing) | quirk(Quirk)

// Something that she has logged, and where its photo is taken from.
pub data Finding { topic: Topic, camera: Camera }

pub var latest: Finding? = none

// The crosshair follows the mouse, and otherwise stays in the middle of the picture.
const middle = (0.5, 0.5)
pub var aim = middle

pub live targets = targets_in(walk.camera)
pub live sighting = sighting_at(walk.camera, @aim.0, @aim.1, game.heat, game.unlogged, game.logged)

pub fn aim_at(place: (F64, F64)) { @aim = place }

pub fn aim_ahead() { @aim = middle }

pub fn forget() {
  @latest = none
  aim_ahead()
}

pub fn read_thing(thing: Thing) {
  if fingers.is_pinching { return }
  game.write(:thing(thing))
  @latest = Finding { topic: :thing(thing), camera: close_up(thing) }
}

fn log_quirk(quirk: Quirk) {
  game.write(:quirk(quirk))
  eye = walk.camera.eye
  @latest = Finding {
    topic: :quirk(quirk),
    camera: Camera.aimed(eye, eye + walk.camera.ray(@aim.0, @aim.1), 0.9),
  }
}

// Acts on whatever is in the crosshair.
pub fn pick() {
  if fingers.is_pinching { return }
  seen = @sighting else return
  match seen.subject {
    :thing(thing) => read_thing(thing)
    :quirk(quirk) => log_quirk(quirk)
    :floor(place) => walk.go_to(place)
    :nothing => {}
  }
}
