// What happens when the player picks something out of the thermal view.
import ../house/tracks { Footstep }
import ../picture/camera { Camera }
import ../play/sight {
  Sighting, Subject, close_up, close_up_of_step, footprints_in, sighting_at, targets_in,
}
import ../rules/sources { Quirk }
import ../rules/things { Thing }
import ./fingers
import ./game
import ./walk

pub type Topic = thing(Thing) | footprint(Thing) | quirk(Quirk)

// Something that she has logged, and where its photo is taken from.
pub data Finding { topic: Topic, camera: Camera }

pub var latest: Finding? = none

// The crosshair follows the mouse, and otherwise stays in the middle of the picture.
const middle = (0.5, 0.5)
pub var aim = middle

pub live targets = targets_in(walk.camera)
pub live footprints = footprints_in(walk.camera, game.ringed)

pub live sighting = seen_at(@aim)

fn seen_at(place: (F64, F64)) -> Sighting? {
  sighting_at(
    walk.camera,
    place.0,
    place.1,
    game.heat,
    game.unlogged,
    game.logged,
    ringed: game.ringed,
  )
}

pub fn aim_at(place: (F64, F64)) { @aim = place }

pub fn aim_ahead() { @aim = middle }

pub fn forget() {
  @latest = none
  aim_ahead()
}

pub fn read_thing(thing: Thing) {
  if fingers.is_pinching { return }
  game.write(:thing(thing))
  @latest = Finding { topic: :thing(thing), camera: close_up(thing) }
}

fn step_from(thing: Thing) -> Footstep? { game.ringed.first_where(it => it.0 == thing)?.1 }

// From where she stands, the furniture or the plan may hide a footprint's ring.
pub fn go_to_footprint(thing: Thing) {
  if step_from(thing) is some(step) { walk.go_to_see(step.place) }
}

pub fn read_footprint(thing: Thing) {
  if fingers.is_pinching { return }
  step = step_from(thing) else return
  game.write(:footprint(thing))
  @latest = Finding { topic: :footprint(thing), camera: close_up_of_step(step) }
}

// What's at a place in the picture, and a camera that's pointed at it.
pub data Spot { subject: Subject, camera: Camera }

pub fn spot_at(place: (F64, F64)) -> Spot {
  eye = walk.camera.eye
  Spot {
    subject: seen_at(place)?.subject else :nothing,
    camera: Camera.aimed(eye, eye + walk.camera.ray(place.0, place.1), 0.9),
  }
}

// Acts on whatever is in the crosshair.
pub fn pick() { act_on(spot_at(@aim)) }

pub fn act_on(spot: Spot) {
  if fingers.is_pinching { return }
  match spot.subject {
    :thing(thing) => read_thing(thing)
    :footprint(thing) => read_footprint(thing)
    :quirk(quirk) => {
      game.write(:quirk(quirk))
      @latest = Finding { topic: :quirk(quirk), camera: spot.camera }
    }
    :floor(place) => walk.go_to(place)
    :nothing => {}
  }
}
