// The page as a whole. Each of its parts has a file of tests beside this one.
import test_tabs { css }
import ./helpers { accuse, hall_pipe, open_house, pixel_of, thermal_view }

with test_tabs

test "both screens fit a phone, where a tap logs a quirk" {
  set_time_limit(2m)
  tab = open_house()
  tab.resize(360, 740)
  (x, y) = pixel_of(tab, :hall, hall_pipe)
  tab.finger_down(css(thermal_view), x, y)
  tab.finger_up()
  tab.click("Read the thermostat dial")
  expect tab.is_visible("1 of 3") and not tab.overflows_horizontally(css("html"))
  accuse(tab, :dad)
  expect not tab.overflows_horizontally(css("html"))
}

test "random clicks and keys never break the page" {
  set_time_limit(3m)
  open_house().run_random_steps(60)
}
