// The second half of a press that closes a dialog, which does nothing. test/slow_phone.py tries it
// on a slow page.
import test_tabs { css, wait }
import ./playing { choice, click_place, open_saved, position_of, square }
import ./rules/space { point }
import ./rules/things { Thing }

with test_tabs

const ten_read = `{"open":1,"notebooks":[[1,{"things":["dial","radio","basin","piano","toy_chest",`
  + `"towel","biscuit_jar","cabinet","armchair","window_seat"]}]]}`

const closed = `{"open":1,"notebooks":[[1,{"things":["dial"],"accused":"dad"}]]}`

test "a double click on a choice for the chart logs nothing and walks nowhere" {
  set_time_limit(2m)
  tab = open_saved(ten_read)
  start = position_of(tab)
  for thing in [Thing.armchair, :basin] {
    tab.click(square(:gran, :before))
    wait(1s)
    tab.double_click(choice(thing))
    wait(1s)
    expect tab.texts(square(:gran, :before)) == [thing.label]
    expect tab.is_visible("0 of 3") and position_of(tab) == start
  }

  click_place(tab, :hall, point(520, 525))
  expect tab.is_visible("1 of 3")
}

test "a double click on “Start over” leaves a case with no notes" {
  set_time_limit(2m)
  (width, height) = each((1920, 1080), (1280, 800))
  start = position_of(open_saved(none))
  tab = open_saved(closed)
  tab.resize(width, height)
  tab.click("Start this one over")
  wait(1s)
  tab.double_click("Start over")
  wait(1s)
  expect tab.is_visible("0 of 3") and position_of(tab) == start
  tab.click(css(".case-name"))
  expect tab.is_visible("You haven't begun a case yet.")
}
