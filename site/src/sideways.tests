// A phone on its side.
import test_tabs { BrowserTab, css, wait }
import ./helpers {
  accuse, middle_in_window, open_by_touch, position_of, press_at, thermal_view,
  wait_between_presses,
}
import ./play/words { capitalized }
import ./rules/rooms { Room }

with test_tabs

// `tap` would scroll to its target, which a finger has to do for itself.
fn tap_in_view(tab: BrowserTab, target: Str, height: Int) {
  wait_between_presses()
  place = middle_in_window(tab, target)
  expect 0.0 < place.1 < F64(height)
  press_at(tab, :finger, place)
}

fn swipe_up(tab: BrowserTab, from: (F64, F64), distance: F64) {
  y = from.1 - tab.bounding_box(css("html")).y
  tab.finger_down(css("html"), from.0, y)
  tab.finger_move(css("html"), from.0, y - distance)
  tab.finger_up()
}

test "by finger alone, she reads two things, swipes to Dad's statement and accuses him" {
  set_time_limit(3m)
  (width, height, tallest) = each((844, 390, 312.0), (667, 375, 300.0), (740, 360, 288.0))
  tab = open_by_touch(width, height)
  expect tab.bounding_box(css(thermal_view)).height <= tallest
  for label in ["Read the thermostat dial", "Go to the bedroom", "Read the toy chest"] {
    tap_in_view(tab, label, height)
  }

  expect tab.texts(css(".reading b")) == ["Thermostat dial", "Toy chest"]
  start = position_of(tab)
  for _ in 0..6 {
    if middle_in_window(tab, "Accuse Dad").1 < F64(height) - 20.0 { break }
    swipe_up(tab, (F64(width) - 100.0, F64(height) - 40.0), 200.0)
  }

  expect position_of(tab) == start and not tab.overflows_horizontally(css("html"))
  for label in ["Accuse Dad", "It was Dad"] { tap_in_view(tab, label, height) }
  expect tab.is_visible("Yes, it was Dad.") and not tab.overflows_horizontally(css("html"))
  expect tab.bounding_box(css("#replay")).height <= tallest
}

fn fits(tab: BrowserTab, picture: Str, width: Int, height: Int) -> Bool {
  tab.resize(width, height)
  box = tab.bounding_box(css(picture))
  F64(height) * 0.5 <= box.height <= F64(height) * 0.8
    and (box.width - box.height * 1.6).abs() < 1.0
    and box.x >= 0.0
    and box.x + box.width <= F64(width)
    and not tab.overflows_horizontally(css("html, .viewfinder"))
}

// These include both sides of each width where the layout changes.
test "on any phone on its side, both pictures are whole, unstretched and at most four fifths as tall" {
  set_time_limit(5m)
  tab = open_by_touch(844, 390)
  for picture in [thermal_view, "#replay"] {
    if picture == "#replay" { accuse(tab, :dad) }
    for width in [568, 639, 640, 759, 760, 932, 999, 1000, 1100] {
      for height in [280, 333, 412, 540] {
        if height * 3 > width * 2 { continue }
        expect (picture, width, height, fits(tab, picture, width, height))
          == (picture, width, height, true)
      }
    }
  }
}

test "a swipe that begins anywhere beside the picture scrolls the page, and does nothing else" {
  set_time_limit(3m)
  (width, height) = each((844, 390), (568, 320))
  tab = open_by_touch(width, height)
  (start, picture) = (position_of(tab), tab.bounding_box(css(thermal_view)))
  middles = [css(".advice"), css(".plan")].map(it => middle_in_window(tab, it))
  for place in middles + [(picture.x / 2.0, 200.0), (picture.x + picture.width + 5.0, 200.0)] {
    tab.scroll_by(css("html"), 0.0, -1000.0)
    swipe_up(tab, place, 70.0)
    expect tab.bounding_box(css(thermal_view)).y < picture.y - 30.0 and position_of(tab) == start
  }
}

test "in the smaller picture, each ring that she arrives to can be tapped" {
  set_time_limit(3m)
  tab = open_by_touch(568, 320)
  for room in Room.all {
    tab.tap("Go to the {room.label}")
    for label in tab.texts(css(".ring:not(.footprint) span")) {
      wait_between_presses()
      press_at(tab, :finger, middle_in_window(tab, "Read the {label}"))
      expect tab.texts(css(".finding h2")) == [capitalized(label)]
    }
  }
}

test "upright phones and 1280 by 800 keep their picture" {
  set_time_limit(2m)
  tab = open_by_touch(390, 844)
  for (width, height, picture) in [(320, 568, 300.0), (390, 844, 370.0), (1280, 800, 820.0)] {
    tab.resize(width, height)
    expect tab.bounding_box(css(thermal_view)).width == picture
  }
}
