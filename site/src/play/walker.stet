// Where the player is, where she's looking, and how she gets about.
import math { pi, tau }
import ../house/routes { along, can_stand_at, length_of, route }
import ../picture/camera { Camera }
import ../rules/rooms { Room, room_at }
import ../rules/space { Point, point, toward }

const eye_height = 152.0
const zoom = 0.56
const lowest_pitch = -1.2

// How far she stands back from something on the floor, to see it.
const viewing_distance = 110.0

// Speeds are in centimeters or radians a second.
const walking_speed = 210.0
const errand_speed = 430.0
const turning_speed = 1.9
const tilting_speed = 1.1

data Gaze { bearing: F64, pitch: F64 }

// A place to stand that shows most of a room.
data Vantage { place: Point, gaze: Gaze }

fn vantage(x: Int, y: Int, degrees: F64, pitch: F64) -> Vantage {
  Vantage { place: point(x, y), gaze: Gaze { bearing: degrees.to_radians(), pitch } }
}

table vantage_of(room: Room) -> Vantage {
  :kitchen      => vantage(325, 345, -123.0, -0.3)
  :bathroom     => vantage(595, 355, -90.0, -0.25)
  :bedroom      => vantage(835, 345, -57.0, -0.25)
  :hall         => vantage(245, 495, -16.0, -0.27)
  :sitting_room => vantage(595, 905, -127.0, -0.25)
  :study        => vantage(745, 815, -5.0, -0.3)
}

// A walk that she's been sent on. With no `gaze` to end on, she keeps looking the same way.
data Errand { corners: List<Point>, walked: F64 = 0.0, gaze: Gaze? }

// Each runs from -1 to 1.
pub data Steering { forward: F64 = 0.0, right: F64 = 0.0, turn: F64 = 0.0, tilt: F64 = 0.0 }

pub type Walker { pub readonly place: Point, gaze: Gaze, errand: Errand? = none }
  // She's never in a wall or the furniture.
  claim can_stand_at(@place)

pub fn Walker.new() -> Walker {
  start = vantage_of(:hall)
  if not can_stand_at(start.place) { panic("the hall's vantage is clear") }
  Walker { place: start.place, gaze: start.gaze }
}

pub fn Walker.bearing(self) -> F64 { @gaze.bearing }

pub fn Walker.room(self) -> Room { room_at(@place) else panic("she can only stand indoors") }

pub fn Walker.camera(self) -> Camera {
  Camera(@place.at_height(eye_height), @gaze.bearing, @gaze.pitch, zoom)
}

pub fn Walker.is_on_errand(self) -> Bool { @errand is not none }

pub fn Walker.go_to_room(edit self, room: Room) {
  @errand = Errand { corners: route(@place, vantage_of(room).place), gaze: vantage_of(room).gaze }
}

pub fn Walker.go_to(edit self, place: Point) {
  @errand = Errand { corners: route(@place, place), gaze: none }
}

// She ends up a little way along the walk out from a place on the floor, looking back at it, so
// there's no furniture in between.
pub fn Walker.go_to_see(edit self, place: Point) {
  way_out = route(place, vantage_of(room_at(place) else panic("the floor is indoors")).place)
  corners = route(@place, along(way_out, viewing_distance).0)
  line = place - corners[corners.size - 1]
  pitch = max((-eye_height).atan2(line.length()), lowest_pitch)
  @errand = Errand { corners, gaze: Gaze { bearing: line.bearing(), pitch } }
}

// Looking or steering for herself ends any errand.
pub fn Walker.look(edit self, turn: F64, tilt: F64) {
  @errand = none
  @gaze = Gaze {
    bearing: @gaze.bearing + turn,
    pitch: (@gaze.pitch + tilt).clamp(lowest_pitch, 0.7),
  }
}

pub fn Walker.steer(edit self, steering: Steering, seconds: F64) {
  @look(steering.turn * turning_speed * seconds, steering.tilt * tilting_speed * seconds)
  ahead = toward(@gaze.bearing)
  heading = ahead * steering.forward + ahead.to_the_right() * steering.right
  step = heading * (walking_speed * seconds / max(heading.length(), 1.0))

  // Taking the two directions one at a time lets her slide along a wall.
  @step_to(@place + Point { x: step.x })
  @step_to(@place + Point { y: step.y })
}

fn Walker.step_to(edit self, place: Point) {
  if can_stand_at(place) { @place = place }
}

pub fn Walker.run_errand(edit self, seconds: F64) {
  errand = @errand.take() else return
  walked = errand.walked + errand_speed * seconds
  left = length_of(errand.corners) - walked
  @step_to(along(errand.corners, walked).0)

  // She watches where she's going, until she's nearly there.
  wanted = match errand.gaze {
    none => @gaze
    some(gaze) if left < 180.0 => gaze
    some(gaze) => Gaze {
      ..gaze,
      bearing: (along(errand.corners, walked + 120.0).0 - @place).bearing(),
    }
  }

  turn = (wanted.bearing - @gaze.bearing + pi).floor_mod(tau) - pi
  tilt = wanted.pitch - @gaze.pitch
  if left <= 0.0 and turn.abs() + tilt.abs() < 0.01 {
    @gaze = wanted
    return
  }

  ease = min(seconds * 6.0, 1.0)
  @look(turn * ease, tilt * ease)
  @errand = Errand { ..errand, walked }
}

// For someone who has asked for less motion.
pub fn Walker.finish_errand(edit self) {
  while @is_on_errand() { @run_errand(60.0) }
}
