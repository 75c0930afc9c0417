// A tap acts once, on what was under her finger when it landed.
import test_tabs { BrowserTab, css, wait }
import ./heat/heat { Heat }
import ./helpers {
  Pointer, Spot, find, open_by_touch, open_saved, position_of, press_at, saved_key, snapshot_of,
  thermal_view, wait_between_presses, wait_for_any_effect,
}
import ./picture/camera { aspect }
import ./play/sight { sighting_at, targets_in }
import ./play/walker { Walker }
import ./rules/invent { invent_case }
import ./rules/rooms { Room }

with test_tabs

test "with less motion, a tap on the floor doesn't read the ring that the walk brings under it" {
  set_time_limit(2m)
  tab = open_by_touch(390, 844)
  tab.tap("Go to the kitchen")
  start = position_of(tab)
  wait_between_presses()
  press_at(tab, :finger, (195.0, 307.0))
  wait_for_any_effect()
  expect position_of(tab) != start and tab.stored(:local, saved_key) is none
  tab.tap("Read the biscuit jar")
  expect tab.texts(css(".reading b")) == ["Biscuit jar"]
}

// Places in a room's picture, as fractions, that are clear of every ring and on the floor, but
// where walking there leaves a ring under her finger.
fn traps_in(room: Room) -> List<(F64, F64)> {
  heat = Heat.of(invent_case(1))
  var arrived = Walker(), traps = List<(F64, F64)>()
  arrived.go_to_room(room)
  arrived.finish_errand()
  for i in 0..1600 {
    (x, y) = (F64(i % 40) / 40.0, F64(i / 40) / 40.0)
    seen = sighting_at(arrived.camera(), x, y, heat, [], []) else continue
    :go_to(place) = seen.deed else continue
    var walked = copy arrived
    walked.go_to(place)
    walked.finish_errand()
    if not has_ring_near(arrived, x, y, 0.09) and has_ring_near(walked, x, y, 0.04) {
      traps.push((x, y))
    }
  }

  traps
}

fn has_ring_near(walker: Walker, x: F64, y: F64, widths: F64) -> Bool {
  targets_in(walker.camera()).any(it => (it.x - x).hypot((it.y - y) / aspect) < widths)
}

// A mouse's click never leaves what it pressed, so it serves as the model.
test "wherever a walk leaves a ring under her finger, her tap does just what a click does" {
  set_time_limit(5m)
  tab = open_by_touch(390, 844)
  picture = tab.bounding_box(css(thermal_view))
  var tried = 0
  for room in Room.all {
    for (x, y) in traps_in(room).chunks(4).map(it => it[0]) {
      place = (picture.x + picture.width * x, picture.y + picture.height * y)
      outcomes = Pointer.all.map(pointer => {
        tab.store(:local, saved_key, `{"open":1}`)
        tab.click("Go to the {room.label}")
        press_at(tab, pointer, place)
        snapshot_of(tab).outcome
      })

      expect (room, place, outcomes[0]) == (room, place, outcomes[1])
      tried += 1
    }
  }

  expect tried >= 4
}

// The first turn brings the dial to the spot on the wall, and the second takes every ring out of
// view.
test "however the view moves under a finger, its tap does what it would have in a still view" {
  set_time_limit(5m)
  spot = each(Spot.all)
  tab = open_saved(none)
  outcomes = [0ms, 200ms, 900ms].map(turning => {
    tab.store(:local, saved_key, none)
    tab.reload()
    (x, y) = find(tab, spot)
    wait_between_presses()
    before = snapshot_of(tab).outcome
    tab.finger_down(css("html"), x, y)
    tab.key_down("left")
    wait(turning)
    tab.key_up("left")
    tab.finger_up()
    expect (turning, snapshot_of(tab).outcome == before) == (turning, spot == :wall)
    snapshot_of(tab).outcome
  })

  expect outcomes[1] == outcomes[0] and outcomes[2] == outcomes[0]
}
