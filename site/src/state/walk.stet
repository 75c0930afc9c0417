// The player's position, and the keys and errands that change it.
import browser
import ../play/walker { Steering, Walker }
import ./fingers

pub var walker = Walker()
pub live camera = @walker.camera()

type Move = forward | back | step_left | step_right | turn_left | turn_right | look_up | look_down

// These are physical keys, so the letters are in the same places on any keyboard.
table move_for(code: Str) -> Move? {
  "KeyW" or "ArrowUp"   => :forward
  "KeyS" or "ArrowDown" => :back
  "KeyA"                => :step_left
  "KeyD"                => :step_right
  "ArrowLeft"           => :turn_left
  "ArrowRight"          => :turn_right
  "KeyR"                => :look_up
  "KeyF"                => :look_down
  else                  => none
}

// The codes of the keys that are down. Two of them may stand for the same move.
var held = Set<Text>()

live steering = Steering {
  forward: axis(:back, :forward),
  right: axis(:step_left, :step_right),
  turn: axis(:turn_left, :turn_right),
  tilt: axis(:look_down, :look_up),
}

fn axis(less: Move, more: Move) -> F64 {
  (if is_held(more) { 1.0 } else { 0.0 }) - (if is_held(less) { 1.0 } else { 0.0 })
}

fn is_held(wanted: Move) -> Bool { @held.any(code => move_for(code) == wanted) }

pub fn press(event: KeyEvent) {
  if move_for(event.code) is none { return }
  event.prevent_default()
  @held.add(event.code)
}

pub fn release(event: KeyEvent) { @held.swap_remove(event.code) }

// Forgets every key and finger that's down, for when their release won't be heard.
fn release_all() {
  @held = Set<Text>()
  fingers.lift_all()
}

// A key that's let go in another window is never reported.
task release_on_leaving {
  loop {
    await Window.wait_for(["blur"])
    release_all()
  }
}

// A dialog swallows the release of any key that's down. Every dialog takes the focus as it opens.
task release_for_dialogs {
  document.on_focusin(event => if event.target_element?.closest("dialog") is not none {
    release_all()
  })

  await until false
}

// A held key or an errand waits for a pinch to end.
task move {
  run while not fingers.is_pinching() and (not @held.is_empty() or @walker.is_on_errand())

  var last_frame = await Window.next_frame()
  loop {
    now = await Window.next_frame()

    // A long gap counts as a short one, so that one step can't cross a wall.
    seconds = min(now - last_frame, 100.0) / 1000.0
    last_frame = now
    if @held.is_empty() { @walker.run_errand(seconds) } else { @walker.steer(@steering, seconds) }
  }
}

// Turns her, or sends her on an errand. If she has asked for less motion, she gets there at once.
pub fn direct(order: fn(edit Walker)) {
  order(edit @walker)
  if @walker.is_on_errand() and Window.matches_media("(prefers-reduced-motion: reduce)") {
    @walker.finish_errand()
  }
}

pub fn return_to_hall() {
  @walker = Walker()
  release_all()
}
