import ../rules/invent { invent_case }
import ../rules/rooms { Room }
import ../rules/space { point }
import ./walker { Walker }

fn camera_in(room: Room) -> Camera {
  var walker = Walker()
  walker.go_to_room(room)
  walker.finish_errand()
  walker.camera()
}

test "every thing that could be an alibi is in view on arriving in its room" {
  for thing in Thing.all.filter(it => it != :door_handle) {
    expect targets_in(camera_in(thing.room)).map(it => it.thing).has(thing)
  }
}

test "the front door's handle is in view on looking back down the hall" {
  camera = Camera.aimed(camera_in(:hall).eye, Thing.door_handle.spot(), 0.6)
  expect targets_in(camera).map(it => it.thing) == [:door_handle]
}

test "a thing behind a wall is no target" {
  expect targets_in(camera_in(:hall)).map(it => it.thing) == [:dial]
}

test "each quirk can be found by looking round from the middle of its room" {
  heat = Heat.of(invent_case(1))
  for quirk in Quirk.all {
    eye = camera_in(quirk.room).eye
    var finds = 0
    for step in 0..72 * 12 {
      camera = Camera(eye, F64(step % 72 * 5).to_radians(), F64(step / 72) / 10.0 - 0.9, 0.6)
      if sighting_at(camera, 0.5, 0.5, heat, [quirk], [])?.subject == :quirk(quirk) { finds += 1 }
    }

    expect finds >= 5
  }
}

test "the buried pipe is only floor until it's logged, and then she can walk on it" {
  heat = Heat.of(invent_case(1))
  camera = Camera.aimed(point(300, 470, 150), point(500, 525), 0.6)
  before = sighting_at(camera, 0.5, 0.5, heat, [:hall_pipe], []) else panic("there's a floor")
  after = sighting_at(camera, 0.5, 0.5, heat, [], [:hall_pipe]) else panic("there's a floor")
  expect before.name == "Floorboards" and before.subject == :quirk(:hall_pipe)
  expect after.name == "Buried heating pipe" and after.subject is :floor(_)
  expect before.temperature == after.temperature and after.temperature > 23 * degree
}

test "nothing is in the way of a thing's photo" {
  for thing in Thing.all {
    expect targets_in(close_up(thing)).any(it => it.thing == thing)
  }
}
