// The two clues to whose print is whose.
import test_tabs { BrowserTab, becomes_true, css, wait }
import ./helpers {
  accuse, click_place, open_by_touch, open_house, position_of, read_things, thermal_view,
  wait_between_presses, wait_until_drawn,
}
import ./rules/space { point }
import ./rules/things { Thing }

with test_tabs

fn clues_on_rows(tab: BrowserTab) -> List<Text> { tab.texts(css(".reading .clues")) }

fn clues_on_card(tab: BrowserTab) -> List<Text> { tab.texts(css(".finding .whose")) }

fn rings(tab: BrowserTab) -> List<Text> { tab.texts(css(".ring.footprint")) }

test "each statement shows its resident's pair" {
  set_time_limit(2m)
  expect open_house().texts(css(".statement .clue"))
    == ["small, in slippers", "large, in slippers", "large, in socks", "small, in socks"]
}

test "a card and a row give the size, and say whether the footprint is waiting or has faded" {
  set_time_limit(2m)
  tab = open_house()
  read_things(tab, [:toy_chest])
  expect clues_on_card(tab) == ["The print is large. A footprint is waiting."]
  expect clues_on_rows(tab) == ["large footprint waiting"]
  read_things(tab, [:towel])
  expect clues_on_card(tab) == ["The print is large. The footprint has faded."]
  expect clues_on_rows(tab).sorted() == ["large footprint faded", "large footprint waiting"]
}

test "the hall's prints, the cat's and a faint one give no clue, and no footprint's ring" {
  set_time_limit(2m)
  tab = open_house()
  for thing in [Thing.dial, :sofa, :bath_tap] {
    read_things(tab, [thing])
    expect clues_on_card(tab) == [] and clues_on_rows(tab) == [] and rings(tab) == []
  }

  tab.click("Go to the hall")
  tab.key_down("left")
  expect becomes_true(3s, () => tab.is_visible("Read the front door handle"))
  tab.key_up("left")
  tab.press_in("Read the front door handle", "enter")
  expect tab.has_text(css(".account"), "The print of a hand")
  expect clues_on_card(tab) == [] and clues_on_rows(tab) == [] and rings(tab) == []
}

test "reading a thing rings its footprint, whose clue is kept until she starts over" {
  set_time_limit(2m)
  tab = open_house()
  tab.click("Go to the bedroom")
  expect rings(tab) == []
  tab.click("Read the toy chest")
  expect rings(tab) == ["footprint"] and tab.count(css(".footprint.is-read")) == 0

  tab.click("Read the footprint by the toy chest")
  expect tab.texts(css(".finding h2, .finding p")) == [
    "Footprint by the toy chest",
    "The first step of whoever let go of it",
    "The print is large. The footprint shows slippers.",
  ]
  expect tab.count(css(".finding .curves")) == 0 and tab.count(css(".footprint.is-read")) == 1
  expect tab.color_at(css(".finding canvas"), 100.0, 64.0).r
    > tab.color_at(css(".finding canvas"), 100.0, 20.0).r + 40

  tab.reload()
  expect clues_on_rows(tab) == ["large slippers"]
  accuse(tab, :dad)
  tab.click("Start this one over")
  tab.click("Start over")
  tab.click("Go to the bedroom")
  expect rings(tab) == []
  tab.click("Read the toy chest")
  expect clues_on_rows(tab) == ["large footprint waiting"]
}

test "a faded footprint has no ring, and a tap's gives its only clue" {
  set_time_limit(2m)
  tab = open_house()
  read_things(tab, [:towel])
  expect rings(tab) == []

  later = open_house(case_number: 116)
  read_things(later, [:bath_tap])
  later.click("Read the footprint by the bath tap")
  expect clues_on_card(later) == ["The footprint shows slippers."]
  expect clues_on_rows(later) == ["slippers"]
}

test "a click on a footprint with no ring walks her there, as one beside a ring does" {
  set_time_limit(2m)
  tab = open_house()
  tab.click("Go to the bedroom")
  start = position_of(tab)
  click_place(tab, :bedroom, point(1110, 235))
  expect position_of(tab) != start and tab.count(css(".reading")) == 0

  read_things(tab, [:toy_chest])
  click_place(tab, :bedroom, point(1060, 275))
  expect position_of(tab) != start and clues_on_rows(tab) == ["large footprint waiting"]
}

test "during a pinch, a footprint can't be read" {
  set_time_limit(2m)
  tab = open_house()
  read_things(tab, [:toy_chest])
  for finger in [1, 2] {
    tab.finger_down(css(thermal_view), 300.0, 100.0, finger: finger)
  }

  tab.press_in("Read the footprint by the toy chest", "enter")
  expect clues_on_rows(tab) == ["large footprint waiting"]
  tab.cancel_touch()
  tab.press_in("Read the footprint by the toy chest", "enter")
  expect clues_on_rows(tab) == ["large slippers"]
}

test "the bed hides the radio's footprint, so the card takes her to it, and E or Enter reads it" {
  set_time_limit(2m)
  tab = open_house()
  read_things(tab, [:radio])
  expect rings(tab) == []
  tab.press_in("Go to the footprint", "enter")
  if each(true, false) {
    tab.hover(css("h1"))
    tab.press("e")
  } else {
    tab.press_in("Read the footprint by the radio", "enter")
  }

  expect clues_on_rows(tab) == ["large slippers"] and not tab.is_visible("Go to the footprint")
}

test "on a phone, a finger reaches every footprint in case 1, and the picture comes into view" {
  set_time_limit(3m)
  tab = open_by_touch(320, 640)
  for thing in [Thing.toy_chest, :radio, :armchair, :piano, :cabinet, :window_seat] {
    for label in ["Go to the {thing.room.label}", "Read the {thing.label}", "Go to the footprint"] {
      wait_between_presses()
      tab.tap(label)
    }

    wait_until_drawn()
    expect 0.0 <= tab.bounding_box(css(thermal_view)).y.round() < 640.0 - 190.0
    tab.tap("Read the footprint by the {thing.label}")
  }

  // The rows go by date: toy chest, armchair, window seat, filing cabinet, radio and piano.
  expect clues_on_rows(tab) == [
    "large slippers", "small socks", "small socks", "large socks", "large slippers",
    "small slippers",
  ]
}

test "a footprint's ring that's under the plan leaves the plan its clicks" {
  set_time_limit(2m)
  tab = open_house(case_number: 9)
  read_things(tab, [:wardrobe])
  ring = tab.bounding_box("Read the footprint by the wardrobe door")
  expect ring.overlaps(tab.bounding_box(css(".plan")))
  picture = tab.bounding_box(css(".picture-area"))
  tab.point_at(css(".picture-area"), ring.x + 29.0 - picture.x, ring.y + 29.0 - picture.y)
  tab.pointer_down()
  tab.pointer_up()
  expect tab.texts(css(".plan [aria-current]")) != ["bedroom"]
}
