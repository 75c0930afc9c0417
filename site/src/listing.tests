// The list of her cases.
import json
import test_tabs { BrowserTab, css, open_tab, wait }
import ./heat/heat { Heat }
import ./helpers {
  accuse, all_read, fill_in, fill_in_case_1, first_cases, open_by_touch, open_house, open_saved,
  pixel_of, position_of, press_each, read_things, saved_key, stars, thermal_view,
  wait_for_any_effect, wait_until_drawn,
}
import ./play/notebook { Entry }
import ./play/samples { notebook_of, reading_everything, saved_text }
import ./play/settling { answers_of }
import ./rules/invent { invent_case }

with test_tabs

const case_name = ".case-name"

fn open_list(tab: BrowserTab) { tab.click(css(case_name)) }

fn is_listing(tab: BrowserTab) -> Bool { tab.is_visible("Your cases") }

fn listed(tab: BrowserTab) -> List<Text> { tab.texts(css(".row-link b")) }

fn marked(tab: BrowserTab) -> List<Text> { tab.texts(css(".row-link[aria-current=true] b")) }

// Each row in words, with its stars as they're drawn and as they're read out.
fn rows(tab: BrowserTab) -> List<Text> {
  (names, standings) = (tab.texts(css(".row-link")), tab.texts(css(".standing")))
  List.filled_by(names.size, i => {
    icons = ".case-list tbody tr:nth-child({i + 1}) .stars"
    lit = tab.count(css("{icons} .is-earned"))
    expect tab.name_of(css(icons)) == "{lit} of 4 stars" and tab.count(css("{icons} svg")) == 4
    "{names[i]}: {lit}, {standings[i]}"
  })
}

fn enter(tab: BrowserTab, typed: Str) {
  tab.type("Case number", typed)
  tab.press_in("Case number", "enter")
}

fn go_to(tab: BrowserTab, typed: Str) {
  open_list(tab)
  enter(tab, typed)
}

test "a case that's opened by its number has no row until she reads something" {
  set_time_limit(2m)
  tab = open_house()
  open_list(tab)
  expect tab.is_visible("You haven't begun a case yet.")
  enter(tab, "49")
  expect not is_listing(tab) and tab.texts(css(case_name)) == ["Case 49 Another Warm Evening"]
  tab.reload()
  expect tab.texts(css(case_name)) == ["Case 49 Another Warm Evening"]
  open_list(tab)
  expect tab.is_visible("You haven't begun a case yet.") and rows(tab) == []
  tab.click("Close")
  read_things(tab, [:dial])
  open_list(tab)
  expect rows(tab) == ["Case 49 Another Warm Evening: 0, unfinished scored once you accuse"]
  expect marked(tab) == ["Case 49"] and not tab.is_visible("You haven't begun a case yet.")
}

test "anything but a case's number is refused, and typing never walks, turns or reads" {
  set_time_limit(3m)
  tab = open_house()

  // This drags the dial into the middle, where an E that got out would read it.
  tab.point_at(css(thermal_view), 600.0, 200.0)
  tab.pointer_down()
  tab.point_at(css(thermal_view), 715.0, 283.0)
  tab.pointer_up()
  start = position_of(tab)
  for typed in ["0", "1000", "-3", "4.5", "1e2", "wasde", ""] {
    tab.press_in(css(case_name), "enter")
    tab.focus("Case number")
    for key in typed.chars {
      tab.key_down("{key}")
      wait(200ms)
      tab.key_up("{key}")
    }

    expect tab.value("Case number") == typed and not tab.is_visible("Cases go from 1 to 999.")
    tab.press("enter")
    expect is_listing(tab) and tab.is_visible("Cases go from 1 to 999.")
    tab.press("escape")
    expect tab.texts(css("{case_name} b")) == ["Case 1"] and position_of(tab) == start
    expect tab.stored(:local, saved_key) is none
  }

  tab.press("e")
  expect tab.texts(css(".reading b")) == ["Thermostat dial"]
  go_to(tab, " 007 ")
  expect tab.texts(css("{case_name} b")) == ["Case 7"]
  open_list(tab)
  tab.type("Case number", "999")
  tab.click("Go")
  expect tab.texts(css("{case_name} b")) == ["Case 999"] and not is_listing(tab)
}

test "a belief that's taken back leaves no row, and nor does a case that's started over" {
  set_time_limit(3m)
  tab = open_house()
  for number in [100, 2, 10] {
    go_to(tab, "{number}")
    read_things(tab, [:dial])
  }

  go_to(tab, "3")
  tab.click("Believe Gran")
  open_list(tab)
  expect listed(tab) == ["Case 2", "Case 3", "Case 10", "Case 100"]
  tab.click("Close")
  tab.click("Believe Gran")
  open_list(tab)
  expect listed(tab) == ["Case 2", "Case 10", "Case 100"]

  enter(tab, "10")
  accuse(tab, :gran)
  tab.click("Start this one over")
  tab.click("Start over")
  open_list(tab)
  expect listed(tab) == ["Case 2", "Case 100"]
}

const two_cases =
  saved_text(1, [(2, `{"things":["radio"]}`), (1, `{"things":["dial"],"accused":"dad"}`)])

test "the rows are in order, hers is marked, and choosing one opens its case with its notes" {
  set_time_limit(2m)
  tab = open_saved(two_cases)
  open_list(tab)
  expect marked(tab) == ["Case 1"]
  expect rows(tab) == [
    "Case 1 A First Offense: 1, closed 0 of 10 right",
    "Case 2 Something in the Walls: 0, unfinished scored once you accuse",
  ]

  tab.click("Case 2 Something in the Walls")
  expect not is_listing(tab) and tab.texts(css(".reading b")) == ["Radio"]
  open_list(tab)
  expect marked(tab) == ["Case 2"]

  // The whole of a row chooses it.
  tab.point_at(css(".case-list tbody tr:first-child"), 400.0, 20.0)
  tab.pointer_down()
  tab.pointer_up()
  expect not is_listing(tab) and tab.is_visible("Yes, it was Dad.")
}

test "seen from another case, a closed case's row has its verdict's stars and score" {
  set_time_limit(3m)
  is_right = each(true, false)
  tab = open_saved(all_read(1))
  if is_right {
    fill_in_case_1(tab, :toy_chest, :towel)
  } else {
    fill_in_case_1(tab, :towel, :toy_chest)
  }

  accuse(tab, if is_right { :pip } else { :dad })
  score = if is_right { "10 of 10 right" } else { "8 of 10 right" }
  expect stars(tab).size == 2 and tab.texts(css("#retraced small")) == [score]
  for _ in 0..2 { tab.click("Next case") }
  open_list(tab)
  expect rows(tab) == ["Case 1 A First Offense: 2, closed {score}"] and marked(tab) == []
}

fn case_5_all_but_closed() -> Text {
  case = invent_case(5)
  logging = case.evening.quirks.map(it => Entry.quirk(it))
  answers = answers_of(case, Heat.of(case).marks)
  charting = answers.map(it => Entry.placing(it.square, it.touch.thing))
  saved_text(5, [(5, json.encode(notebook_of(reading_everything() + logging + charting)))])
}

test "an unfinished row is the same for a right chart and a wrong one, until she accuses" {
  set_time_limit(3m)
  is_right = each(true, false)
  tab = open_saved(case_5_all_but_closed())
  if not is_right { fill_in(tab, :dad, :bang, :armchair) }
  open_list(tab)
  expect rows(tab) == ["Case 5 Too Good to Be True: 2, unfinished scored once you accuse"]
  tab.click("Close")
  accuse(tab, :dad)
  open_list(tab)
  standing = if is_right { "4, closed 12 of 12 right" } else { "3, closed 10 of 12 right" }
  expect rows(tab) == ["Case 5 Too Good to Be True: {standing}"]
}

test "an open list follows another tab's notes, even when its page goes" {
  set_time_limit(2m)
  (first, second) = (open_saved(two_cases), open_tab("/"))
  open_list(first)
  second.click("Next case")
  accuse(second, :juno)
  expect rows(first)[1] == "Case 2 Something in the Walls: 1, closed 0 of 8 right"
  expect marked(first) == ["Case 2"]

  first.store(:local, saved_key, all_closed(11))
  first.click("Next page")
  expect listed(first) == ["Case 11"]
  first.store(:local, saved_key, two_cases)
  expect listed(first) == ["Case 1", "Case 2"]
}

fn all_closed(count: Size, open: Int = 1) -> Text {
  first_cases(count, `{"accused":"dad"}`, open: open)
}

test "with all 999 closed, the last row is chosen by finger on a phone, or by keys alone" {
  set_time_limit(5m)
  is_phone = each(true, false)
  tab = if is_phone { open_by_touch(320, 640) } else { open_house() }
  tab.store(:local, saved_key, all_closed(999))
  press_each(tab, is_phone, [css(case_name), "Page 5"])
  expect rows(tab)[8] == "Case 49 Another Warm Evening: 1, closed 0 of 5 right"

  // Case 999 is Dad's doing.
  press_each(tab, is_phone, ["Page 100"])
  expect rows(tab).last() == "Case 999 Another Warm Evening: 1, closed 0 of 10 right"
  press_each(tab, is_phone, ["Case 999 Another Warm Evening"])
  expect tab.texts(css("{case_name} b")) == ["Case 999"] and tab.is_visible("Yes, it was Dad.")
  press_each(tab, is_phone, [css(case_name)])
  expect marked(tab) == ["Case 999"]
  press_each(tab, is_phone, ["Close"])
  expect not is_listing(tab)
}

test "the pages have each of the 999 cases once, and 231 of them have a star" {
  set_time_limit(5m)
  tab = open_saved(all_closed(999))
  open_list(tab)
  var names = List<Text>(), lit = 0
  loop {
    names.append(listed(tab))
    lit += tab.count(css(".stars .is-earned"))
    if tab.is_disabled("Next page") { break }
    tab.click("Next page")
  }

  expect names == List.filled_by(999, i => "Case {i + 1}") and lit == 231
}

test "at 320 pixels, each row is large enough for a finger, and nothing is cut off" {
  set_time_limit(2m)
  tab = open_saved(
    all_closed(999, open: each(1, 555)).replace(`[3,{"accused":"dad"`, `[3,{"believed":["dad"]`)
  )
  tab.resize(320, 640)
  go_to(tab, "0")
  wait_until_drawn()
  expect not tab.overflows_horizontally(css("html, .case-list, .case-list :is(div, form, nav, td)"))
  boxes = tab.bounding_boxes(css(".case-list :is(tbody tr, button, input)"))
  expect boxes.all(it => it.height >= 44.0 and it.x >= 0.0 and it.x + it.width <= 320.0)
  expect tab.bounding_box("Next page").y + 44.0 <= 640.0 and tab.bounding_box("Close").y >= 0.0
}

test "opening the list stops a walk, no key moves her from it, and Escape closes it" {
  set_time_limit(2m)
  tab = open_saved(all_closed(11, open: 12))
  tab.key_down("w")
  open_list(tab)
  start = position_of(tab)
  tab.key_up("w")

  // This button can't be pressed again, since there's no third page.
  tab.press_in("Next page", "enter")
  tab.key_down("s")
  wait_for_any_effect()
  tab.key_up("s")
  tab.press("escape")
  wait_for_any_effect()
  expect position_of(tab) == start and not is_listing(tab) and tab.is_focused(css(case_name))
}

test "the help says how to open the list" {
  set_time_limit(2m)
  tab = open_house()
  tab.click("How to play")
  expect tab.has_text(
    css(".help"),
    "Press the case's name, at the top of the page, to open “Your cases”.",
  )
}
