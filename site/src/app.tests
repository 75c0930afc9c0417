import test_tabs { BrowserTab, css, open_blank_tab, wait }

with test_tabs

const canvas = ".viewfinder canvas"

// Every frame of a walk has to be painted, so the tests ask for few of them.
fn open_house() -> BrowserTab {
  tab = open_blank_tab()
  tab.set_frame_rate(10)
  tab.visit("/")
  tab
}

fn room_of(tab: BrowserTab) -> List<Text> { tab.texts(css(".plan [aria-current]")) }

fn position_of(tab: BrowserTab) -> Text? { tab.attribute(css(".you"), "style") }

test "the plan sends her to a room" {
  tab = open_house()
  expect room_of(tab) == ["hall"]
  tab.click("Go to the study")
  wait(4s)
  expect room_of(tab) == ["study"]
  expect tab.name_of(css(canvas)) == "The thermal view of the study"
}

test "she walks while a key is held, and a key ends an errand" {
  tab = open_house()
  start = position_of(tab)
  tab.click("Go to the study")
  tab.key_down("w")
  wait(500ms)
  tab.key_up("w")
  stopped = position_of(tab)
  wait(3s)
  expect stopped != start and position_of(tab) == stopped and room_of(tab) == ["hall"]
}

test "a drag turns her, until it's let go" {
  tab = open_house()
  start = position_of(tab)
  tab.point_at(css(canvas), 400.0, 100.0)
  tab.pointer_down()
  tab.point_at(css(canvas), 300.0, 100.0)
  tab.pointer_up()
  turned = position_of(tab)
  tab.point_at(css(canvas), 100.0, 100.0)
  expect turned != start and position_of(tab) == turned
}
