// The second half of a press that closes a dialog, which does nothing. test/slow_phone.py tries it
// on a slow page.
import json
import test_tabs { BrowserTab, css, wait }
import ./helpers {
  Pointer, choice, click_place, first_cases, hall_pipe, middle_in_window, open_by_touch, open_saved,
  pixel_of, position_of, press_at, saved_key, snapshot_of, square, thermal_view,
  wait_between_presses, wait_for_any_effect, with_read,
}
import ./play/progress { Progress }
import ./play/samples { saved_text }
import ./rules/things { Thing }

with test_tabs

const ten_read = with_read(1, [
  :dial, :radio, :basin, :piano, :toy_chest, :towel, :biscuit_jar, :cabinet, :armchair,
  :window_seat,
])

const closed = saved_text(1, [(1, `{"things":["dial"],"accused":"dad"}`)])

test "a double click on a choice for the chart logs nothing and walks nowhere" {
  set_time_limit(2m)
  tab = open_saved(ten_read)
  start = position_of(tab)
  for thing in [Thing.armchair, :basin] {
    tab.click(square(:gran, :before))
    wait_between_presses()
    tab.double_click(choice(thing))
    wait_for_any_effect()
    expect tab.texts(square(:gran, :before)) == [thing.label]
    expect tab.is_visible("0 of 3") and position_of(tab) == start
  }

  click_place(tab, :hall, hall_pipe)
  expect tab.is_visible("1 of 3")
}

test "a double click on “Start over” leaves a case with no notes" {
  set_time_limit(2m)
  (width, height) = each((1920, 1080), (1280, 800))
  start = position_of(open_saved(none))
  tab = open_saved(closed)
  tab.resize(width, height)
  tab.click("Start this one over")
  wait_between_presses()
  tab.double_click("Start over")
  wait_for_any_effect()
  expect tab.is_visible("0 of 3") and position_of(tab) == start
  tab.click(css(".case-name"))
  expect tab.is_visible("You haven't begun a case yet.")
}

fn focused(tab: BrowserTab) -> List<Text> { tab.texts(css(":focus:not(main)")) }

fn press_twice(tab: BrowserTab, pointer: Pointer, place: (F64, F64)) {
  wait_between_presses()
  press_at(tab, pointer, place)
  wait(200ms)
  expect tab.count(css("dialog")) == 0
  after_one = (snapshot_of(tab), focused(tab))
  press_at(tab, pointer, place)
  wait_for_any_effect()
  expect (place, (snapshot_of(tab), focused(tab))) == (place, after_one)
}

test "whichever button closes whichever dialog, a second press adds nothing to the first" {
  set_time_limit(5m)
  pointer = each(Pointer.mouse, :finger)
  tab = open_saved(ten_read)
  ways: List<(Text, Text)> = [
    (square(:gran, :before), choice(:armchair)),
    (square(:gran, :before), "Cancel"),
    (square(:gran, :before), "Empty this square"),
    (css(".case-name"), css(".row-link")),
    (css(".case-name"), "Close"),
    ("How to play", "Back to the house"),
    ("Accuse Dad", "Keep looking"),
    ("Accuse Dad", "It was Dad"),
    ("Start this one over", "Keep them"),
    ("Start this one over", "Start over"),
  ]

  for (opener, closer) in ways {
    tab.click(opener)
    tab.focus(closer)
    press_twice(tab, pointer, middle_in_window(tab, closer))
  }
}

test "whatever is under a press that closes a dialog from outside, a second press leaves it alone" {
  set_time_limit(5m)
  pointer = each(Pointer.mouse, :finger)
  tab = open_saved(`{"open":1}`)
  tab.resize(1920, 1080)
  controls = [
    "Read the thermostat dial",
    "Go to the kitchen",
    "Next case",
    "Believe Pip",
    "Accuse Pip",
  ]
  for place in [(500.0, 800.0)] + controls.map(it => middle_in_window(tab, it)) {
    tab.click(css(".case-name"))
    press_twice(tab, pointer, place)
  }

  tab.store(:local, saved_key, closed)
  slider = tab.bounding_box("Time")
  tab.click(css(".case-name"))
  press_twice(tab, pointer, (slider.x + 200.0, slider.y + slider.height / 2.0))
  expect tab.value("Time") == "0"
}

data Second { pause: Duration, across: F64 = 0.0, down: F64 = 0.0, held_for: Duration = 0s }

test "a press is the second half just if it begins within half a second and 30 pixels of the first" {
  set_time_limit(5m)
  pointer = each(Pointer.mouse, :finger)
  tab = open_saved(none)
  (start, x, y) = (position_of(tab), 500.0, 520.0)
  seconds = [
    (Second { pause: 480ms }, true),
    (Second { pause: 520ms }, false),
    (Second { pause: 300ms, held_for: 300ms }, true),
    (Second { pause: 100ms, across: 29.0 }, true),
    (Second { pause: 100ms, across: -31.0 }, false),
    (Second { pause: 100ms, across: 20.0, down: -20.0 }, true),
    (Second { pause: 100ms, across: 23.0, down: 23.0 }, false),
  ]

  // This spot is outside the list, and on the floor.
  for (second, is_second_half) in seconds {
    tab.reload()
    tab.click(css(".case-name"))
    wait_between_presses()
    press_at(tab, pointer, (x, y))
    wait(second.pause)
    press_at(tab, pointer, (x + second.across, y + second.down), held_for: second.held_for)
    expect (second, position_of(tab) == start) == (second, is_second_half)
  }
}

test "a press that leaves its dialog open has no second half, and a key is never one" {
  set_time_limit(2m)
  tab = open_saved(none)
  tab.click("How to play")
  wait_between_presses()
  press_at(tab, :mouse, (520.0, 520.0))
  tab.press("escape")
  start = position_of(tab)
  press_at(tab, :mouse, (520.0, 520.0))
  expect position_of(tab) != start

  tab.click("How to play")
  wait_between_presses()
  tab.double_click("Back to the house")
  tab.press_in("Believe Pip", "space")
  expect tab.is_checked("Believe Pip")
}

fn progress_in(tab: BrowserTab) -> Progress {
  json.decode<Progress>(tab.stored(:local, saved_key) else panic("she has notes"))
}

test "using the list changes no notes, even if a double click's second half is on the house" {
  set_time_limit(3m)
  tab = open_saved(first_cases(10, `{"things":["radio"]}`))
  (before, start) = (progress_in(tab), tab.bounding_box(css(".you")))
  for number in 1..=10 {
    wait_between_presses()
    tab.double_click(css(".case-name"))
    wait_between_presses()
    tab.double_click(css(".case-list tbody tr:nth-child({number}) .row-link"))
    expect progress_in(tab) == Progress { ..before, open: number }
    expect tab.bounding_box(css(".you")) == start
  }
}

test "a double tap on the row over a hot pipe doesn't log it, though a later tap does" {
  set_time_limit(2m)
  tab = open_by_touch(360, 740)
  tab.store(:local, saved_key, first_cases(10, `{"things":["radio"]}`))
  before = progress_in(tab).notebooks
  picture = tab.bounding_box(css(thermal_view))
  (x, y) = pixel_of(tab, :hall, hall_pipe)
  tab.click(css(".case-name"))
  wait_between_presses()
  list = tab.bounding_box(css(".case-list"))
  tab.finger_down(css(".case-list"), picture.x + x - list.x, picture.y + y - list.y)
  tab.finger_up()
  for pause in [200ms, 1s] {
    wait(pause)
    expect not tab.is_visible("Your cases") and progress_in(tab).notebooks == before
    tab.finger_down(css(thermal_view), x, y)
    tab.finger_up()
  }

  expect tab.count(css(".quirk.is-logged")) == 1
}
