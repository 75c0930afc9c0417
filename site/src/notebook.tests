// Taking readings and logging quirks. In case 1, Dad turned the dial 241 seconds ago, and in case
// 2, Juno turned it 338 seconds ago.
import test_tabs { BrowserTab, css, role, wait }
import ./helpers {
  click_place, hall_pipe, open_house, pixel_of, read_things, thermal_view, wait_until_drawn,
}
import ./rules/space { point }
import ./rules/things { Thing }

with test_tabs

fn dates(tab: BrowserTab) -> List<Text> { tab.texts(css(".reading .when span")) }

test "the page opens on four denials, and says where to start" {
  set_time_limit(2m)
  tab = open_house()
  expect tab.texts(css(".statement strong")) == [
    "leaning on the bathroom basin",
    "tuning the radio",
    "counting the biscuits in the jar",
    "dozing in the armchair",
  ]
  expect tab.has_text(css(".advice"), "Read its dial") and dates(tab) == []
}

test "a later case has vague alibis, and a hint for each quirk" {
  set_time_limit(2m)
  tab = open_house(case_number: 3)
  expect tab.texts(css(".statement strong")) == [
    "busy with something in the study",
    "busy with something in the bathroom",
    "on a seat somewhere",
    "seeing about some music",
  ]
  expect tab.texts(css(".quirk")) == [
    "Warmth in the hall",
    "A draft in the sitting room",
    "Warmth in the bathroom",
    "A draft in the study",
  ]

  read_things(tab, [:radio])
  expect tab.texts(css(".what small")) == ["bedroom · music"]
}

test "the timeline dates each reading once, in order, and shows up the lie" {
  set_time_limit(2m)
  tab = open_house()
  read_things(tab, [:radio, :wardrobe, :dial, :fridge, :sofa, :radio, :toy_chest])
  expect tab.texts(css(".reading b"))
    == ["Thermostat dial", "Toy chest", "Sofa", "Radio", "Fridge door", "Wardrobe door"]

  // These were let go 4:01, 5:32, 4:01 and 2:41 ago.
  expect dates(tab) == [
    "4:06–3:56 ago", "5:39–5:25 ago", "4:08–3:54 ago", "2:44–2:38 ago", "too faint to date",
    "no print",
  ]
  expect tab.texts(css(".is-cat b")) == ["Sofa"]

  // The radio's bar is 161 seconds from the right of a track that spans 600.
  (track, bar) = (tab.bounding_boxes(css(".track"))[3], tab.bounding_boxes(css(".bar"))[3])
  expect ((bar.x + bar.width / 2.0 - track.x) / track.width).is_near(1.0 - 161.0 / 600.0, 0.015)
  bang = tab.bounding_boxes(css(".bang"))[3]
  expect ((bang.x + bang.width / 2.0 - track.x) / track.width).is_near(1.0 - 241.0 / 600.0, 0.015)
}

test "logging a pipe corrects the date that it had skewed" {
  set_time_limit(2m)
  tab = open_house(case_number: 2)
  read_things(tab, [:dial, :biscuit_jar])
  expect tab.has_text(css(".advice"), "Something is warming the biscuit jar")
  expect tab.texts(css(".is-skewed b")) == ["Biscuit jar"]

  // The print has 1.4° left and the pipe adds 0.84°, which on china would be 265 seconds old.
  expect dates(tab) == ["5:46–5:30 ago", "4:32–4:19 ago"]

  click_place(tab, :kitchen, point(150, 6, 180))
  expect tab.texts(css(".quirk.is-logged")) == ["Pipe behind the tiles"]
    and tab.is_visible("1 of 4")
  expect dates(tab) == ["5:46–5:30 ago", "5:49–5:28 ago"] and tab.count(css(".is-skewed")) == 0
}

// In case 4, Dad let go of the radio at the bang, 3:59 ago, under the hole in the insulation.
test "a draft makes a print look older, and it's marked as skewed until the draft is logged" {
  set_time_limit(2m)
  tab = open_house(case_number: 4)
  read_things(tab, [:radio])
  expect tab.texts(css(".is-skewed .when small")) == ["skewed"]
  expect tab.has_text(css(".account"), "It seems to have been let go 5:05–4:52 ago.")
  expect tab.texts(css(".skew-warning")) == ["Something that you haven't logged is chilling it."]

  click_place(tab, :bedroom, point(1130, 6, 180))
  expect tab.texts(css(".correction"))
    == ["It chills the radio by 1.0°, and your reading now allows for that."]
  expect dates(tab) == ["4:04–3:54 ago"] and tab.count(css(".is-skewed")) == 0
}

test "the picture and the meter show the pipe, and the E key logs it" {
  set_time_limit(2m)
  tab = open_house()
  (x, y) = pixel_of(tab, :hall, hall_pipe)
  (bare_x, bare_y) = pixel_of(tab, :hall, point(520, 386, 200))
  expect tab.color_at(css(thermal_view), x, y).r > 240
  expect tab.color_at(css(thermal_view), bare_x, bare_y).r < 100

  // The air is 18°, the floor there is 1.9° below that, and the pipe adds 8°.
  tab.point_at(css(thermal_view), x, y)
  expect tab.texts(css(".meter b")) == ["24.1°"] and tab.is_visible("That's odd. Click to log it.")
  tab.press("e")
  expect tab.texts(css(".surface")) == ["Buried heating pipe"] and tab.is_visible("1 of 3")
}

test "time holds still while she looks" {
  set_time_limit(2m)
  tab = open_house()
  read_things(tab, [:dial])
  (x, y) = pixel_of(tab, :hall, Thing.dial.spot())
  wait_until_drawn()
  before = (tab.color_at(css(thermal_view), x, y), dates(tab))
  wait(2h)
  read_things(tab, [:dial])
  wait_until_drawn()
  expect (tab.color_at(css(thermal_view), x, y), dates(tab)) == before
  tab.reload()
  wait_until_drawn()
  expect (tab.color_at(css(thermal_view), x, y), dates(tab)) == before
}

test "whom she believes is kept, and can be changed" {
  set_time_limit(2m)
  tab = open_house()
  tab.click("Believe Gran")
  tab.click("Believe Pip")
  tab.click("Believe Pip")
  tab.reload()
  expect tab.is_checked("Believe Gran") and not tab.is_checked("Believe Pip")
}

test "a reading's card has a photo, and says how its warmth gives its age" {
  set_time_limit(2m)
  tab = open_house()
  read_things(tab, [:radio])

  // Plastic keeps 0.9955^161 of its 12°, which is 5.8°.
  expect tab.texts(css(".finding p")) == [
    "Plastic, which cools steadily",
    "The print of a hand, 5.7° warmer than it should be. It was let go 2:44–2:38 ago.",
    "The print is large. A footprint is waiting.",
  ]
  expect tab.texts(css(".marker text")) == ["+5.7°", "about 2:41 ago"]
  expect tab.attribute(css(".marker circle"), "cx") == "92.4"
  expect tab.attribute(css(".is-chosen polyline"), "points")?.contains(" 92,69.2 ") == true
  expect tab.color_at(css(".finding canvas"), 100.0, 72.0).r > 230

  read_things(tab, [:wardrobe])
  expect tab.has_text(css(".account"), "There's no print") and tab.count(css(".marker")) == 0
  expect tab.color_at(css(".finding canvas"), 100.0, 72.0).r < 130
}

test "a quirk's card says which readings it has corrected" {
  set_time_limit(2m)
  tab = open_house(case_number: 2)
  read_things(tab, [:biscuit_jar])
  expect tab.texts(css(".skew-warning")) == ["Something that you haven't logged is warming it."]
  click_place(tab, :kitchen, point(150, 6, 180))
  expect tab.texts(css(".correction"))
    == ["It warms the biscuit jar by 0.8°, and your reading now allows for that."]
}

test "another case has its own picture, and starts in the hall with no finding" {
  set_time_limit(2m)
  tab = open_house()
  (x, y) = pixel_of(tab, :kitchen, point(150, 6, 180))
  read_things(tab, [:fridge])
  wait(300ms)
  expect tab.color_at(css(thermal_view), x, y).r < 100

  // Only case 2 has a pipe behind the kitchen's tiles.
  tab.click("Next case")
  expect tab.is_visible("Read the thermostat dial")
    and tab.is_visible("Who touched the thermostat?")
  tab.click("Go to the kitchen")
  wait(300ms)
  expect tab.color_at(css(thermal_view), x, y).r > 240
}

fn remarks(tab: BrowserTab) -> List<Text> { tab.texts(css(".reading .when")) }

const floor_gap = point(425, 692)

// In case 5, the cat left the sofa 3:38 ago, beside the gap in the floorboards.
test "a skewed date says so even if it's the cat's, and a row has each look just when it applies" {
  set_time_limit(2m)
  tab = open_house(case_number: 5)
  read_things(tab, [:sofa, :armchair])
  expect remarks(tab) == ["4:26–4:11 ago the cat skewed", "3:34–3:21 ago skewed"]
  expect tab.texts(css(".is-skewed b")) == ["Sofa", "Armchair"]
  expect tab.texts(css(".is-cat b")) == ["Sofa"]

  click_place(tab, :sitting_room, floor_gap)
  expect tab.texts(css(".quirk.is-logged")) == ["Gap in the floorboards"]
  expect remarks(tab) == ["3:45–3:31 ago the cat", "3:34–3:21 ago skewed"]
  expect tab.texts(css(".is-skewed b")) == ["Armchair"]
  expect tab.texts(css(".is-cat b")) == ["Sofa"]
}

test "a print that a draft has chilled too far has no date, until the draft is logged" {
  set_time_limit(2m)
  tab = open_house(case_number: 24)
  read_things(tab, [:sofa])
  expect tab.texts(css(".account, .skew-warning")) == [
    "The shape of someone sitting, 4.3° warmer than it should be. No touch alone would leave that.",
    "Something that you haven't logged is chilling it.",
  ]
  expect remarks(tab) == ["can't be dated yet skewed"] and tab.count(css(".bar")) == 0

  click_place(tab, :sitting_room, floor_gap)
  expect tab.texts(css(".quirk.is-logged")) == ["Gap in the floorboards"]
  expect remarks(tab) == ["9:20–8:56 ago"] and tab.count(css(".bar")) == 1
  expect tab.count(css(".is-skewed")) == 0
}
