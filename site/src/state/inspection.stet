// What happens when the player picks something out of the thermal view.
import ../picture/camera { Camera }
import ../play/sight { Sighting, close_up, sighting_at }
import ../rules/sources { Quirk }
import ../rules/things { Thing }
import ./game
import ./walk

pub type Topic = thing(Thing) | quirk(Quirk)

// Something that she has logged, and where its photo is taken from.
pub data Finding { topic: Topic, camera: Camera }

pub var latest: Finding? = none

pub fn forget() { @latest = none }

pub fn sighting(x: F64, y: F64) -> Sighting? {
  sighting_at(walk.camera, x, y, game.heat, game.unlogged, game.logged)
}

pub fn read_thing(thing: Thing) {
  game.write(:thing(thing))
  @latest = Finding { topic: :thing(thing), camera: close_up(thing) }
}

fn log_quirk(quirk: Quirk, x: F64, y: F64) {
  game.write(:quirk(quirk))
  eye = walk.camera.eye
  @latest = Finding {
    topic: :quirk(quirk),
    camera: Camera.aimed(eye, eye + walk.camera.ray(x, y), 0.9),
  }
}

pub fn pick_at(x: F64, y: F64) {
  seen = sighting(x, y) else return
  match seen.subject {
    :thing(thing) => read_thing(thing)
    :quirk(quirk) => log_quirk(quirk, x, y)
    :floor(place) => walk.go_to(place)
    :nothing => {}
  }
}
