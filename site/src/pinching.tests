// Two fingers on the picture, which do nothing.
import test_tabs { BrowserTab, css, wait }
import ./helpers {
  Spot, find, hall_pipe, open_by_touch, open_house, pixel_of, position_of, read_things, snapshot_of,
  thermal_view, wait_for_any_effect,
}

with test_tabs

test "a pinch with the second finger still doesn't walk her, though a tap there does" {
  set_time_limit(2m)
  tab = open_by_touch(360, 740)
  start = position_of(tab)
  for lifting in [[1, 2], [2, 1]] {
    tab.finger_down(css(thermal_view), 180.0, 120.0, finger: 1)
    tab.finger_down(css(thermal_view), 120.0, 195.0, finger: 2)
    tab.finger_move(css(thermal_view), 250.0, 50.0, finger: 1)
    for finger in lifting { tab.finger_up(finger: finger) }
    wait_for_any_effect()
    expect position_of(tab) == start and tab.is_visible("0 of 3")
  }

  tab.finger_down(css(thermal_view), 120.0, 195.0)
  tab.finger_up()
  expect position_of(tab) != start
}

// Each of these does something when it's tapped. On a tablet, the plan lies over the picture.
const spots: List<Spot> = [:floor, :quirk, :ring, :plan]

// A finger's place is measured from this element's corner, which is the window's.
const window = "html"

// What can follow once fingers 1 and 2 are down. A finger that lands goes on the second's spot.
type Step = slide(Int) | lift(Int) | land(Int)

const endings: List<List<Step>> = [
  [:lift(1), :lift(2)],
  [:lift(2), :lift(1)],
  [:slide(1), :lift(1), :lift(2)],
  [:slide(2), :lift(2), :lift(1)],
  [:lift(1), :slide(2), :lift(2)],
  [:lift(2), :slide(1), :lift(1)],
  [:lift(2), :land(2), :lift(1), :lift(2)],
  [:land(3), :lift(3), :lift(2), :lift(1)],
]

test "wherever two fingers land, and whatever they do next, nothing happens until all have lifted" {
  set_time_limit(10m)
  first = each(spots)
  tab = open_by_touch(800, 1000)
  start = snapshot_of(tab)
  (first_x, first_y) = find(tab, first)
  for second in spots {
    (x, y) = find(tab, second)
    for ending in endings {
      tab.finger_down(css(window), first_x - 3.0, first_y, finger: 1)
      tab.finger_down(css(window), x + 3.0, y, finger: 2)
      for step in ending {
        match step {
          :slide(finger) => tab.finger_move(css(thermal_view), 650.0, 120.0, finger: finger)
          :lift(finger) => tab.finger_up(finger: finger)
          :land(finger) => tab.finger_down(css(window), x, y + 3.0, finger: finger)
        }
      }

      expect (second, ending, snapshot_of(tab)) == (second, ending, start)
    }
  }

  tab.finger_down(css(window), first_x, first_y)
  tab.finger_up()
  expect snapshot_of(tab) != start
}

fn put_two_fingers_down(tab: BrowserTab) {
  tab.finger_down(css(thermal_view), 600.0, 100.0, finger: 1)
  tab.finger_down(css(thermal_view), 700.0, 100.0, finger: 2)
}

test "during a pinch, the keys and the mouse do nothing either, and an interruption ends it" {
  set_time_limit(2m)
  tab = open_house()
  start = snapshot_of(tab)
  (x, y) = pixel_of(tab, :hall, hall_pipe)
  put_two_fingers_down(tab)
  tab.point_at(css(thermal_view), x, y)
  tab.press("e")
  tab.press_in("Read the thermostat dial", "enter")
  tab.press_in("Go to the kitchen", "enter")
  tab.key_down("w")
  wait(500ms)
  tab.key_up("w")
  expect snapshot_of(tab) == start

  tab.cancel_touch()
  tab.tap("Read the thermostat dial")
  expect tab.count(css(".reading")) == 1
}

test "during a pinch, the card's button doesn't send her to a footprint, then or when it ends" {
  set_time_limit(2m)
  tab = open_house()
  read_things(tab, [:radio])
  start = position_of(tab)
  put_two_fingers_down(tab)
  tab.press_in("Go to the footprint", "enter")
  wait_for_any_effect()
  expect position_of(tab) == start
  for finger in [1, 2] { tab.finger_up(finger: finger) }
  wait_for_any_effect()
  expect position_of(tab) == start
  tab.press_in("Go to the footprint", "enter")
  expect position_of(tab) != start
}

test "a walk that she had begun waits for a pinch to end" {
  set_time_limit(2m)
  tab = open_house(is_animated: true)
  tab.click("Go to the study")
  put_two_fingers_down(tab)
  start = position_of(tab)
  wait_for_any_effect()
  expect position_of(tab) == start
  for finger in [1, 2] { tab.finger_up(finger: finger) }
  wait(500ms)
  expect position_of(tab) != start
}

test "a finger whose ring or picture goes from under it doesn't count once it has lifted" {
  set_time_limit(2m)
  tab = open_house()
  tab.finger_down("Read the thermostat dial", 29.0, 29.0)
  tab.press_in("Go to the kitchen", "enter")
  tab.finger_move(css(thermal_view), 1000.0, 700.0)
  tab.finger_up()
  tab.finger_down("Read the fridge door", 29.0, 29.0, finger: 2)
  tab.finger_up(finger: 2)
  expect tab.count(css(".reading")) == 1

  put_two_fingers_down(tab)
  tab.press_in("Next case", "enter")
  for finger in [1, 2] { tab.finger_up(finger: finger) }
  tab.tap("Read the thermostat dial")
  expect tab.count(css(".reading")) == 1
}
