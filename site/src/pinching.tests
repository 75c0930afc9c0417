// Two fingers on the picture, which do nothing.
import test_tabs { BrowserTab, css, open_blank_tab, wait }
import ./playing { position_of, thermal_view }

with test_tabs

fn open_by_touch(width: Int, height: Int) -> BrowserTab {
  tab = open_blank_tab()
  tab.set_frame_rate(10)
  tab.set_reduced_motion(true)
  tab.add_touch_screen()
  tab.resize(width, height)
  tab.visit("/")
  tab
}

test "a pinch with the second finger still doesn't walk her, though a tap there does" {
  set_time_limit(2m)
  tab = open_by_touch(360, 740)
  start = position_of(tab)
  for lifting in [[1, 2], [2, 1]] {
    tab.finger_down(css(thermal_view), 180.0, 120.0, finger: 1)
    tab.finger_down(css(thermal_view), 120.0, 195.0, finger: 2)
    tab.finger_move(css(thermal_view), 250.0, 50.0, finger: 1)
    for finger in lifting { tab.finger_up(finger: finger) }
    wait(1s)
    expect position_of(tab) == start and tab.is_visible("0 of 3")
  }

  tab.finger_down(css(thermal_view), 120.0, 195.0)
  tab.finger_up()
  expect position_of(tab) != start
}
