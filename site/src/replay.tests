// Watching case 1 again. Dad let go of the dial 241 seconds ago, which is 359 along the slider.
import test_tabs { BrowserTab, css, wait }
import ./helpers { accuse, open_house, wait_for_any_effect }
import ./picture/daylight { overhead }
import ./rules/space { Point, point }
import ./rules/things { Thing }

with test_tabs

fn open_replay(is_animated: Bool = false) -> BrowserTab {
  tab = open_house(is_animated: is_animated)
  accuse(tab, :dad)
  tab.set_frame_rate(4)
  tab
}

fn time_of(tab: BrowserTab) -> List<Text> { tab.texts(css(".time")) }

fn color_on(tab: BrowserTab, place: Point) -> (Int, Int, Int) {
  (x, y) = overhead.project(place) else panic("the whole house is in view")
  picture = tab.bounding_box(css(".replay"))
  color = tab.color_at(css(".replay"), x * picture.width, y * picture.height)
  (color.r, color.g, color.b)
}

test "just before the bang, Dad is at the dial and the rest are where they said" {
  set_time_limit(2m)
  tab = open_replay()
  tab.type("Time", "358")
  expect time_of(tab) == ["4:02 ago"]
  expect tab.texts(css(".caption span")) == [
    "leaning on the bathroom basin",
    "hovering by the thermostat",
    "counting the biscuits in the jar",
    "dozing in the armchair",
    "asleep on the sofa",
  ]

  // These are Dad's green jumper and Pip's yellow one, which are gone by the end.
  (by_the_dial, in_the_armchair) = (point(415, 435, 100), Thing.armchair.spot() + point(0, 0, 35))
  expect color_on(tab, by_the_dial) == (0x3f, 0x9a, 0x68)
  expect color_on(tab, in_the_armchair) == (0xf4, 0xc4, 0x30)
  tab.type("Time", "600")
  expect color_on(tab, by_the_dial) != (0x3f, 0x9a, 0x68)
  expect color_on(tab, in_the_armchair) != (0xf4, 0xc4, 0x30)
}

test "the boiler bangs as the dial is let go, and not before" {
  set_time_limit(2m)
  tab = open_replay()
  in_the_burst = point(470, 190, 235)
  red = (0xe0, 0x45, 0x53)
  tab.type("Time", "358")
  expect color_on(tab, in_the_burst) != red
  tab.type("Time", "360")
  expect color_on(tab, in_the_burst) == red
}

test "it plays by itself to an empty house, and can be played again" {
  set_time_limit(2m)
  tab = open_replay(is_animated: true)
  wait(65s)
  expect time_of(tab) == ["now"] and tab.count(css(".caption span", text: "out in the garden")) == 5
  tab.click("Play")
  tab.click("Pause")
  wait_for_any_effect()
  expect time_of(tab) == ["10:00 ago"]
}

test "the slider stops it, and a button plays the bang" {
  set_time_limit(2m)
  tab = open_replay(is_animated: true)
  tab.type("Time", "100")
  wait(2s)
  expect time_of(tab) == ["8:20 ago"]
  tab.click("Show me the bang")
  wait(2500ms)
  expect tab.texts(css(".is-caught b")) == ["Dad"]
}

test "another case's replay starts from its own beginning" {
  set_time_limit(2m)
  tab = open_replay()
  tab.type("Time", "500")
  tab.click("Next case")
  accuse(tab, :juno)
  expect time_of(tab) == ["10:00 ago"]
  expect tab.texts(css(".caption span")).first() == "drying off with the towel"
}

test "the heat can be laid over it, and taken off again" {
  set_time_limit(2m)
  tab = open_replay()
  tab.type("Time", "600")
  in_lamplight = color_on(tab, Thing.sofa.spot())
  tab.click("Show the heat")

  // The cat's patch is 8.1° above the air's 18°, which is a quarter of the way from amber to
  // yellow.
  (red, green, blue) = color_on(tab, Thing.sofa.spot())
  expect red == 254 and 195 < green < 201 and 40 < blue < 48
  tab.click("Show the heat")
  expect color_on(tab, Thing.sofa.spot()) == in_lamplight
}
