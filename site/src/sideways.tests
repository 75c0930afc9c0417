// A phone on its side.
import test_tabs { BrowserTab, css, wait }
import ./playing { middle_in_window, open_by_touch, position_of, press_at, thermal_view }

with test_tabs

// `tap` would scroll to its target, which a finger has to do for itself.
fn tap_in_view(tab: BrowserTab, target: Str, height: Int) {
  wait(1s)
  place = middle_in_window(tab, target)
  expect 0.0 < place.1 < F64(height)
  press_at(tab, :finger, place)
}

fn swipe_up(tab: BrowserTab, from: (F64, F64), distance: F64) {
  y = from.1 - tab.bounding_box(css("html")).y
  tab.finger_down(css("html"), from.0, y)
  tab.finger_move(css("html"), from.0, y - distance)
  tab.finger_up()
}

test "by finger alone, she reads two things, swipes to Dad's statement and accuses him" {
  set_time_limit(3m)
  (width, height, tallest) = each((844, 390, 312.0), (667, 375, 300.0), (740, 360, 288.0))
  tab = open_by_touch(width, height)
  expect tab.bounding_box(css(thermal_view)).height <= tallest
  for label in ["Read the thermostat dial", "Go to the bedroom", "Read the toy chest"] {
    tap_in_view(tab, label, height)
  }

  expect tab.texts(css(".reading b")) == ["Thermostat dial", "Toy chest"]
  start = position_of(tab)
  for _ in 0..6 {
    if middle_in_window(tab, "Accuse Dad").1 < F64(height) - 20.0 { break }
    swipe_up(tab, (F64(width) - 100.0, F64(height) - 40.0), 200.0)
  }

  expect position_of(tab) == start and not tab.overflows_horizontally(css("html"))
  for label in ["Accuse Dad", "It was Dad"] { tap_in_view(tab, label, height) }
  expect tab.is_visible("Yes, it was Dad.") and not tab.overflows_horizontally(css("html"))
  expect tab.bounding_box(css("#replay")).height <= tallest
}
