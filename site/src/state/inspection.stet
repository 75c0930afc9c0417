// What the player is aiming at in the thermal view, and which rings are in it.
import ../play/deed { Deed }
import ../play/sight { Sighting, footprints_in, sighting_at, targets_in }
import ./game
import ./walk

// The crosshair follows the mouse, and otherwise stays in the middle of the picture.
const middle = (0.5, 0.5)
pub var aim = middle

pub live targets = targets_in(walk.camera)
pub live footprints = footprints_in(walk.camera, game.ringed)

pub live sighting = seen_at(@aim)

fn seen_at(place: (F64, F64)) -> Sighting? {
  sighting_at(
    walk.camera,
    place.0,
    place.1,
    game.heat,
    game.unlogged,
    game.logged,
    ringed: game.ringed,
  )
}

pub fn aim_at(place: (F64, F64)) { @aim = place }

pub fn aim_ahead() { @aim = middle }

// What a click would do at a place in the picture, which is given in fractions of its size.
pub fn deed_at(place: (F64, F64)) -> Deed { seen_at(place)?.deed else :nothing }
