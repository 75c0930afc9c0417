// Which clicks and keys act on the picture. test/other_input.py tries the right button.
import test_tabs { BrowserTab, css }
import ./helpers { open_house, position_of, saved_key, wait_for_any_effect }

with test_tabs

// This is on the hall's pipe, unless it's moved to the right.
fn point_at_pipe(tab: BrowserTab, moved: F64 = 0.0) {
  tab.point_at(css("html"), 605.0 + moved, 450.0)
}

fn press_e_and_hold_s(tab: BrowserTab) {
  tab.press("e")
  tab.key_down("s")
  wait_for_any_effect()
  tab.key_up("s")
}

test "with Ctrl, Alt or Meta held, E logs nothing and S doesn't walk her" {
  set_time_limit(2m)
  tab = open_house()
  start = position_of(tab)
  point_at_pipe(tab)
  for modifier in ["ctrl", "alt", "meta"] {
    tab.key_down(modifier)
    press_e_and_hold_s(tab)
    tab.key_up(modifier)
    expect (modifier, position_of(tab), tab.stored(:local, saved_key)) == (modifier, start, none)
  }

  press_e_and_hold_s(tab)
  expect tab.is_visible("1 of 3") and position_of(tab) != start
}

test "a press that moves 5 pixels is a click, and one that moves 6 is a drag" {
  set_time_limit(2m)
  (moved, quirks, has_turned) = each((5.0, "1 of 3", false), (6.0, "0 of 3", true))
  tab = open_house()
  start = position_of(tab)
  point_at_pipe(tab)
  tab.pointer_down()
  point_at_pipe(tab, moved: moved)
  tab.pointer_up()
  expect tab.is_visible(quirks) and (position_of(tab) != start) == has_turned
}
