// A tap acts once, on what was under her finger when it landed.
import test_tabs { css, wait }
import ./playing { open_by_touch, position_of, press_at, saved_key }

with test_tabs

test "with less motion, a tap on the floor doesn't read the ring that the walk brings under it" {
  set_time_limit(2m)
  tab = open_by_touch(390, 844)
  tab.tap("Go to the kitchen")
  start = position_of(tab)
  wait(1s)
  press_at(tab, :finger, (195.0, 307.0))
  wait(1s)
  expect position_of(tab) != start and tab.stored(:local, saved_key) is none
  tab.tap("Read the biscuit jar")
  expect tab.texts(css(".reading b")) == ["Biscuit jar"]
}
