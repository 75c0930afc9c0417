// What happens when the player picks something out of the thermal view.
import ../play/sight { Sighting, Subject, sighting_at }
import ./game
import ./walk

pub fn sighting(x: F64, y: F64) -> Sighting? {
  sighting_at(walk.camera, x, y, game.heat, game.unlogged, game.logged)
}

pub fn pick(subject: Subject) {
  match subject {
    :thing(thing) => game.write(:thing(thing))
    :quirk(quirk) => game.write(:quirk(quirk))
    :floor(place) => walk.go_to(place)
    :nothing => {}
  }
}

pub fn pick_at(x: F64, y: F64) {
  if sighting(x, y) is some(seen) { pick(seen.subject) }
}
