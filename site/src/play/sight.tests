import ../picture/camera { aspect }
import ../rules/invent { invent_case, last_case }
import ../rules/rooms { Room }
import ../rules/space { point }
import ./clues { readable_step }
import ./walker { Walker }

fn camera_in(room: Room) -> Camera {
  var walker = Walker()
  walker.go_to_room(room)
  walker.finish_errand()
  walker.camera()
}

test "every thing that could be an alibi is in view on arriving in its room" {
  for thing in Thing.all.filter(it => it != :door_handle) {
    expect targets_in(camera_in(thing.room)).map(it => it.thing).has(thing)
  }
}

test "the front door's handle is in view on looking back down the hall" {
  camera = Camera.aimed(camera_in(:hall).eye, Thing.door_handle.spot(), 0.6)
  expect targets_in(camera).map(it => it.thing) == [:door_handle]
}

test "a thing behind a wall is no target" {
  expect targets_in(camera_in(:hall)).map(it => it.thing) == [:dial]
}

test "each quirk can be found by looking round from the middle of its room" {
  heat = Heat.of(invent_case(1))
  for quirk in Quirk.all {
    eye = camera_in(quirk.room).eye
    var finds = 0
    for step in 0..72 * 12 {
      camera = Camera(eye, F64(step % 72 * 5).to_radians(), F64(step / 72) / 10.0 - 0.9, 0.6)
      seen = sighting_at(camera, 0.5, 0.5, heat, [quirk], []) else continue
      if seen.deed is :log(found, _) and found == quirk { finds += 1 }
    }

    expect finds >= 5
  }
}

test "the buried pipe is only floor until it's logged, and then she can walk on it" {
  heat = Heat.of(invent_case(1))
  camera = Camera.aimed(point(300, 470, 150), point(500, 525), 0.6)
  before = sighting_at(camera, 0.5, 0.5, heat, [:hall_pipe], []) else panic("there's a floor")
  after = sighting_at(camera, 0.5, 0.5, heat, [], [:hall_pipe]) else panic("there's a floor")
  expect before.name == "Floorboards" and before.deed is :log(:hall_pipe, _)
  expect after.name == "Buried heating pipe" and after.deed is :go_to(_)
  expect before.temperature == after.temperature and after.temperature > 23 * degree
}

test "nothing is in the way of a thing's photo" {
  for thing in Thing.all {
    expect targets_in(close_up(thing)).any(it => it.thing == thing)
  }
}

// On a phone, the picture is 300 pixels wide, and a ring has a radius of 20.
fn pixels_from_middle(target: Target) -> F64 {
  Point { x: (target.x - 0.5) * 300.0, y: (target.y - 0.5) * 300.0 / aspect }.length()
}

test "in every case, she can go to each footprint, and no other ring is then in the way" {
  set_time_limit(10m)
  var cameras = Map<Text, Camera>()
  for number in 1..=last_case {
    case = invent_case(number)
    heat = Heat.of(case)
    ringed = Thing.all.filter_map(it => (it, try readable_step(it, case.evening, heat.marks)))
    for (thing, step) in ringed {
      // Many cases have a step in the same place, and finding the way there is slow.
      place = "{step.place.x} {step.place.y}"
      if not cameras.has(place) {
        var walker = Walker()
        walker.go_to_see(step.place)
        walker.finish_errand()
        cameras[place] = walker.camera()
      }

      camera = cameras.get(place) else panic("it was just found")

      // A thing's label is above its ring, and takes clicks too.
      expect targets_in(camera)
        .all(it => pixels_from_middle(it) > if it.y > 0.5 { 65.0 } else { 30.0 })
      central = footprints_in(camera, ringed).filter(it => pixels_from_middle(it) <= 30.0)
      expect central.map(it => it.thing) == [thing]
      expect sighting_at(camera, 0.5, 0.5, heat, [], [], ringed: ringed)?.deed
        == :read_footprint(thing)

      photo = close_up_of_step(step)
      for (x, y) in [(0.25, 0.35), (0.25, 0.65), (0.75, 0.35), (0.75, 0.65)] {
        expect first_hit(photo.eye, photo.ray(x, y))?.part.layer == :floor
      }
    }
  }
}
