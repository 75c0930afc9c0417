// The page as a whole. Each of its parts has a file of tests beside this one.
import test_tabs { css, wait }
import ./helpers { accuse, hall_pipe, open_house, pixel_of, stars, thermal_view }
import ./rules/things { Thing }

with test_tabs

test "case 1 goes just as README.md says" {
  set_time_limit(2m)
  tab = open_house(is_animated: true)
  tab.click("Read the thermostat dial")
  expect tab.texts(css(".advice"))
    == ["The bang was 4:06–3:56 ago. Three alibis have a print from just then. One doesn't."]

  dates: List<(Thing, Text)> = [
    (:basin, "4:07–3:56"), (:biscuit_jar, "4:07–3:56"), (:armchair, "4:08–3:54"),
    (:radio, "2:44–2:38"),
  ]

  for (thing, date) in dates {
    tab.click("Go to the {thing.room.label}")

    // No room is more than five seconds' walk away.
    wait(5s)
    tab.click("Read the {thing.label}")
    expect tab.has_text(css(".account"), "It was let go {date} ago.")
  }

  tab.click("Accuse Dad")
  expect tab.is_visible("Was it Dad?")
  tab.click("It was Dad")
  expect tab.is_visible("Yes, it was Dad.") and stars(tab).size == 2 and tab.is_visible("Pause")
}

test "both screens fit a phone, where a tap logs a quirk" {
  set_time_limit(2m)
  tab = open_house()
  tab.resize(360, 740)
  (x, y) = pixel_of(tab, :hall, hall_pipe)
  tab.finger_down(css(thermal_view), x, y)
  tab.finger_up()
  tab.click("Read the thermostat dial")
  expect tab.is_visible("1 of 3") and not tab.overflows_horizontally(css("html"))
  accuse(tab, :dad)
  expect not tab.overflows_horizontally(css("html"))
}

test "random clicks and keys never break the page" {
  set_time_limit(3m)
  open_house().run_random_steps(60)
}
