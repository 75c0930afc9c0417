// Getting about the house.
import test_tabs { BoundingBox, BrowserTab, becomes_true, css, wait }
import ./helpers {
  click_place, hall_floor, open_house, pixel_of, position_of, thermal_view, wait_for_any_effect,
}
import ./rules/space { point }

with test_tabs

fn room_of(tab: BrowserTab) -> List<Text> { tab.texts(css(".plan [aria-current]")) }

test "the plan sends her to a room" {
  set_time_limit(2m)
  tab = open_house(is_animated: true)
  expect room_of(tab) == ["hall"]
  tab.click("Go to the study")
  wait(4s)
  expect room_of(tab) == ["study"]
  expect tab.name_of(css(thermal_view)) == "The thermal view of the study"
}

test "she walks while a key is held, and a key ends an errand" {
  set_time_limit(2m)
  tab = open_house(is_animated: true)
  start = position_of(tab)
  tab.click("Go to the study")
  tab.key_down("w")
  wait(500ms)
  tab.key_up("w")
  stopped = position_of(tab)
  wait(3s)
  expect stopped != start and position_of(tab) == stopped and room_of(tab) == ["hall"]
}

test "she walks on while W is held, though the up arrow has been let go" {
  set_time_limit(2m)
  tab = open_house()
  tab.key_down("w")
  tab.press("up")
  start = position_of(tab)
  wait(500ms)
  expect position_of(tab) != start
}

test "a drag turns her, until it's let go" {
  set_time_limit(2m)
  tab = open_house(is_animated: true)
  start = position_of(tab)
  tab.point_at(css(thermal_view), 600.0, 200.0)
  tab.pointer_down()
  tab.point_at(css(thermal_view), 500.0, 200.0)
  tab.pointer_up()
  turned = position_of(tab)
  tab.point_at(css(thermal_view), 400.0, 200.0)
  expect turned != start and position_of(tab) == turned
}

test "a drag that's interrupted does nothing more, and picks nothing" {
  set_time_limit(2m)
  tab = open_house()
  tab.finger_down(css(thermal_view), 500.0, 450.0)
  tab.cancel_touch()
  start = position_of(tab)
  tab.point_at(css(thermal_view), 600.0, 200.0)
  expect position_of(tab) == start and tab.is_visible("0 of 3")
}

test "a click on the floor walks her there" {
  set_time_limit(2m)
  tab = open_house()
  click_place(tab, :hall, hall_floor)
  expect position_of(tab)?.contains("left: 50.42%; top: 50.52%") == true
}

test "a click on the floor between the sofa and the piano doesn't send her behind the wall" {
  set_time_limit(2m)
  tab = open_house()
  tab.click("Go to the sitting room")
  start = position_of(tab)
  click_place(tab, :sitting_room, point(508, 597))
  expect position_of(tab) != start and room_of(tab) == ["sitting room"]
}

test "opening the help stops a walk, and its keys don't move her" {
  set_time_limit(2m)
  tab = open_house()
  tab.key_down("w")
  tab.click("How to play")
  start = position_of(tab)
  tab.key_up("w")
  tab.key_down("s")
  wait_for_any_effect()
  tab.key_up("s")
  expect tab.is_visible("Date the bang.")
  tab.click("Back to the house")
  wait_for_any_effect()
  expect position_of(tab) == start and not tab.is_visible("Date the bang.")
}

test "she stands still after a question about accusing, though W was let go while it was open" {
  set_time_limit(2m)
  tab = open_house()
  start = position_of(tab)
  tab.key_down("w")
  expect becomes_true(1s, () => position_of(tab) != start)
  tab.click("Accuse Gran")
  stopped = position_of(tab)
  wait_for_any_effect()
  tab.key_up("w")
  tab.click("Keep looking")
  wait_for_any_effect()
  expect position_of(tab) == stopped
}

fn dial_ring(tab: BrowserTab) -> BoundingBox { tab.bounding_box("Read the thermostat dial") }

// How far the dial moves across and down the screen while a key is held for a moment.
fn shift_by(tab: BrowserTab, key: Str) -> (F64, F64) {
  before = dial_ring(tab)
  tab.key_down(key)
  wait(250ms)
  tab.key_up(key)
  (dial_ring(tab).x - before.x, dial_ring(tab).y - before.y)
}

test "each key and each drag moves the view the way that it should" {
  set_time_limit(2m)
  tab = open_house()
  expect shift_by(tab, "left").0 > 30.0 and shift_by(tab, "right").0 < -30.0
  expect shift_by(tab, "r").1 > 20.0 and shift_by(tab, "f").1 < -20.0
  expect shift_by(tab, "a").0 > 10.0 and shift_by(tab, "d").0 < -10.0

  // The dial is ahead and to the left, so it slides outward as she nears it.
  expect shift_by(tab, "w").0 < -5.0 and shift_by(tab, "s").0 > 5.0

  before = dial_ring(tab)
  tab.point_at(css(thermal_view), 600.0, 200.0)
  tab.pointer_down()
  tab.point_at(css(thermal_view), 680.0, 250.0)
  tab.pointer_up()
  expect dial_ring(tab).x > before.x + 50.0 and dial_ring(tab).y > before.y + 30.0
}

test "each key moves her from when it's pressed until it's let go, whatever the others do" {
  set_time_limit(2m)
  tab = open_house()
  keys: List<Text> = ["w", "s", "up", "down", "a", "d", "left", "right", "r", "f"]
  var cut_short = List<Text>()
  for held in keys {
    tab.key_down(held)
    for other in keys.filter(it => it != held) { tab.press(other) }
    before = dial_ring(tab)
    wait(250ms)
    tab.key_up(held)
    stopped = dial_ring(tab)
    if stopped == before { cut_short.push(held) }
    wait(200ms)
    expect dial_ring(tab) == stopped
  }

  expect cut_short == []
}
