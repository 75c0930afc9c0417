// Naming the culprit, and moving between cases. Case 1 is Dad's doing, and case 2 is Juno's.
import test_tabs { BoundingBox, BrowserTab, css, open_tab, wait }
import ./helpers {
  accuse, click_place, hall_pipe, open_house, open_saved, read_things, stars, wait_between_presses,
}
import ./play/samples { saved_text }
import ./rules/household { Resident }
import ./rules/space { point }

with test_tabs

test "a thorough player earns the first three stars, and goes on to a fresh case" {
  set_time_limit(2m)
  tab = open_house()
  click_place(tab, :hall, hall_pipe)
  click_place(tab, :study, point(1005, 566, 170))
  click_place(tab, :kitchen, point(215, 185))
  read_things(tab, [:dial, :basin, :biscuit_jar, :armchair])
  accuse(tab, :dad)
  expect tab.is_visible("Yes, it was Dad.") and stars(tab).size == 3
  expect tab.texts(css(".truth")) == [
    "Let go of the basin at the bang, 4:01 ago.",
    "Was at the thermostat, and let go of the radio 1:20 after the bang.",
    "Let go of the biscuit jar at the bang, 4:01 ago.",
    "Let go of the armchair at the bang, 4:01 ago.",
  ]

  tab.click("Take case 2")
  expect tab.texts(css(".case-name")) == ["Case 2 Something in the Walls"]
  expect tab.texts(css(".plan [aria-current]")) == ["hall"] and tab.count(css(".reading")) == 0
  expect tab.is_visible("Who touched the thermostat?") and tab.is_visible("0 of 4")
}

test "a lucky guess earns one star, and a wrong one stands after a reload" {
  set_time_limit(2m)
  tab = open_house()
  accuse(tab, :dad)
  expect stars(tab) == ["Named the culprit"]
  tab.click("Next case")
  accuse(tab, :pip)
  tab.reload()
  expect tab.is_visible("Not Pip. It was Juno.") and stars(tab) == []
}

test "she can think better of an accusation" {
  set_time_limit(2m)
  tab = open_house()
  tab.click("Accuse Gran")
  expect tab.has_text(css("dialog"), "You still have 3 quirks to log.")
  tab.click("Keep looking")
  expect tab.count(css(".verdict")) == 0 and tab.is_enabled("Accuse Gran")
}

test "the question counts the quirks that are left to log, if there are any" {
  set_time_limit(2m)
  warning = "You get one accusation, and then the lights come on."
  (notes, detail) = each(
    (`{"quirks":["hall_pipe","mouse_nest"]}`, "{warning} You still have 1 quirk to log."),
    (`{"quirks":["hall_pipe","mouse_nest","cat_flap"]}`, "{warning}"),
  )
  tab = open_saved(saved_text(1, [(1, notes)]))
  tab.click("Accuse Gran")
  expect tab.texts(css("dialog p")) == [detail]
}

test "each case keeps its own notes, and starting over wipes just one" {
  set_time_limit(2m)
  tab = open_house()
  expect tab.is_disabled("Previous case")
  read_things(tab, [:dial])
  tab.click("Next case")
  read_things(tab, [:dial, :bed])
  accuse(tab, :juno)
  tab.click("Start this one over")
  tab.click("Keep them")
  expect tab.is_visible("Yes, it was Juno.")
  tab.click("Start this one over")
  tab.click("Start over")
  expect tab.count(css(".reading")) == 0 and tab.is_visible("0 of 4")
  tab.click("Previous case")
  expect tab.texts(css(".reading .when span")) == ["4:06–3:56 ago"]
}

// On a short screen, "Start this one over" comes up just where "It was Dad" has been.
test "a second press on the accusation doesn't wipe the case" {
  set_time_limit(2m)
  tab = open_house()
  tab.resize(360, 640)
  read_things(tab, [:dial, :basin, :biscuit_jar, :armchair])
  tab.click("Accuse Dad")
  wait_between_presses()
  tab.hover("It was Dad")
  for _ in 0..2 {
    tab.pointer_down()
    tab.pointer_up()
    wait(250ms)
  }

  tab.reload()
  expect stars(tab) == ["Named the culprit", "Dated the dial and all three true alibis"]
}

test "more presses on the accusation don't wipe the case either, though she still can" {
  set_time_limit(6m)
  (width, height) = each((360, 640), (320, 568), (390, 844), (1280, 800))
  tab = open_house()
  tab.resize(width, height)
  for presses in [2, 3, 4, 6] {
    read_things(tab, [:dial])
    tab.click("Accuse Dad")
    wait_between_presses()
    tab.hover("It was Dad")
    for _ in 0..presses {
      tab.pointer_down()
      tab.pointer_up()
      wait(250ms)
    }

    tab.reload()
    expect tab.is_visible("Yes, it was Dad.")
    tab.click("Start this one over")
    tab.click("Start over")
    expect tab.count(css(".reading")) == 0 and tab.is_visible("0 of 3")
  }
}

// Phones either way up, tablets and desktops, and both sides of each width where the layout
// changes.
const screens: List<(Int, Int)> = [
  (240, 320), (280, 653), (320, 568), (360, 640), (390, 844), (430, 932), (568, 320), (639, 360),
  (640, 360), (768, 1024), (999, 700), (1000, 700), (1280, 800), (2560, 1440),
]

fn box_on_each_screen(tab: BrowserTab, target: Str) -> List<BoundingBox> {
  screens.map(((width, height)) => {
    tab.resize(width, height)
    tab.bounding_box(target)
  })
}

// Only the gap from side to side counts, since the page may be scrolled to any height.
fn gap_across(a: BoundingBox, b: BoundingBox) -> F64 {
  max(a.x - (b.x + b.width), b.x - (a.x + a.width))
}

test "on any screen, the button that erases is well clear of each one that leads to it" {
  set_time_limit(3m)
  tab = open_house(case_number: each(1, 999))
  var leading = List<List<BoundingBox>>()
  for resident in Resident.all {
    tab.click("Accuse {resident.label}")
    leading.push(box_on_each_screen(tab, "It was {resident.label}"))
    tab.click("Keep looking")
  }

  accuse(tab, :dad)
  leading.push(box_on_each_screen(tab, "Start this one over"))
  tab.click("Start this one over")
  var too_close = List<(Int, Int)>()
  for i, erasing in box_on_each_screen(tab, "Start over") {
    if leading.any(boxes => gap_across(boxes[i], erasing) < 8.0) { too_close.push(screens[i]) }
  }

  expect too_close == []
}

test "Enter, however often it's pressed, wipes nothing, though the keyboard or a finger can" {
  set_time_limit(2m)
  tab = open_house()
  accuse(tab, :dad)
  tab.focus("Start this one over")
  for _ in 0..5 { tab.press("enter") }
  expect tab.is_focused("Keep them")
  tab.press("tab")
  tab.press("enter")
  expect tab.is_visible("0 of 3")

  tab.resize(360, 640)
  for label in ["Accuse Dad", "It was Dad", "Start this one over", "Start over"] {
    wait_between_presses()
    tab.tap(label)
  }

  expect tab.is_visible("0 of 3")
}

test "the last case has no next one" {
  set_time_limit(2m)
  tab = open_house(case_number: 999)
  accuse(tab, :gran)
  expect tab.is_disabled("Next case") and tab.count(css(".onward button")) == 1
}

test "two tabs share one notebook, and an accusation never lands on another case" {
  set_time_limit(2m)
  (first, second) = (open_house(), open_tab("/"))
  first.click("Believe Gran")
  second.click("Believe Pip")
  expect first.is_checked("Believe Pip") and second.is_checked("Believe Gran")

  first.click("Accuse Dad")
  second.click("Next case")
  if first.is_visible("It was Dad") { first.click("It was Dad") }
  expect first.count(css(".verdict")) == 0 and first.is_visible("0 of 4")
}

test "starting over wipes only the notes that she was asked about" {
  set_time_limit(2m)
  (first, second) = (open_house(), open_tab("/"))
  accuse(first, :dad)
  first.click("Start this one over")
  second.click("Start this one over")
  second.click("Start over")
  second.click("Believe Pip")
  first.click("Start over")
  expect second.is_checked("Believe Pip")

  // Both cases now have the same notes, so only their numbers tell them apart.
  accuse(first, :dad)
  second.click("Next case")
  second.click("Believe Pip")
  accuse(second, :dad)
  first.click("Start this one over")
  second.click("Previous case")
  first.click("Start over")
  expect second.is_visible("Yes, it was Dad.")
}

test "the case that takes longest to invent still opens" {
  set_time_limit(2m)
  tab = open_house(case_number: 649)
  expect tab.texts(css(".case-name")) == ["Case 649 Another Warm Evening"]
    and tab.is_visible("0 of 6")
}

// The other tests invent their cases as native code, and the page does it in JavaScript.
test "an accusation that was saved long ago opens on the evening that it was made about" {
  set_time_limit(2m)
  notes = `{"things":["dial","cabinet","fridge","bed"],"quirks":["hot_bottle","mouse_nest"],`
    + `"believed":["pip"],"accused":"dad"}`
  tab = open_saved(saved_text(999, [(999, notes)]))
  expect tab.is_visible("Yes, it was Dad.")
  expect stars(tab) == ["Named the culprit", "Dated the dial and all three true alibis"]
  expect tab.texts(css(".truth")) == [
    "Let go of the filing cabinet at the bang, 4:19 ago.",
    "Was at the thermostat, and let go of the bath tap 2:46 after the bang.",
    "Let go of the fridge door at the bang, 4:19 ago.",
    "Let go of the bed at the bang, 4:19 ago.",
  ]
}
