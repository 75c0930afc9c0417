// Carries out the player's deeds, and remembers what she found last.
import ../house/tracks { Footstep }
import ../picture/camera { Camera }
import ../play/deed { Deed }
import ../play/sight { close_up, close_up_of_step }
import ../rules/sources { Quirk }
import ../rules/things { Thing }
import ./fingers
import ./game
import ./walk

pub type Topic = thing(Thing) | footprint(Thing) | quirk(Quirk)

// Something that she has logged, and where its photo is taken from.
pub data Finding { topic: Topic, camera: Camera }

pub var latest: Finding? = none

pub fn forget_finding() { @latest = none }

// Every deed comes through here, so this is the one place where a pinch has to stop it. The claims
// in app.stet keep a new one from going round.
pub fn carry_out(deed: Deed) {
  if fingers.is_pinching() { return }
  match deed {
    :read(thing) => {
      game.write(:thing(thing))
      @latest = Finding { topic: :thing(thing), camera: close_up(thing) }
    }
    :read_footprint(thing) => if step_from(thing) is some(step) {
      game.write(:footprint(thing))
      @latest = Finding { topic: :footprint(thing), camera: close_up_of_step(step) }
    }
    :log(quirk, photo) => {
      game.write(:quirk(quirk))
      @latest = Finding { topic: :quirk(quirk), camera: photo }
    }
    :go_to(place) => walk.direct(it => it.go_to(place))
    :go_to_room(room) => walk.direct(it => it.go_to_room(room))
    :go_to_footprint(thing) => if step_from(thing) is some(step) {
      walk.direct(it => it.go_to_see(step.place))
    }
    :look(turn, tilt) => walk.direct(it => it.look(turn, tilt))
    :nothing => {}
  }
}

fn step_from(thing: Thing) -> Footstep? { game.ringed.first_where(it => it.0 == thing)?.1 }
