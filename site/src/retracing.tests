// The fourth star, and the verdict's chart.
import json
import test_tabs { BrowserTab, css, wait }
import ./helpers {
  accuse, all_read, fill_in, fill_in_case_1, open_house, open_saved, read_things, saved_key, square,
  stars, wait_for_any_effect, wait_until_drawn,
}
import ./play/chart { Column }
import ./rules/household { Resident }
import ./rules/sources { Quirk }
import ./rules/things { Thing }

with test_tabs

fn true_square(name: Str) -> Text { css(".true-square", showing: name) }

test "case 1's ten settled squares earn the star, and the verdict gives all twelve" {
  set_time_limit(3m)
  tab = open_saved(all_read(1))
  fill_in_case_1(tab, :toy_chest, :towel)
  fill_in(tab, :gran, :before, :sofa)
  accuse(tab, :pip)
  expect stars(tab) == ["Dated the dial and all three true alibis", "Retraced the evening"]
  expect tab.texts(css(".true-square")) == [
    "Gran's square before the bang: fridge door you put the sofa not counted",
    "Gran's square at the bang: basin right",
    "Gran's square after the bang: piano right",
    "Dad's square before the bang: toy chest right",
    "Dad's square at the bang: thermostat dial right",
    "Dad's square after the bang: radio right",
    "Juno's square before the bang: towel right",
    "Juno's square at the bang: biscuit jar right",
    "Juno's square after the bang: filing cabinet right",
    "Pip's square before the bang: bath tap not counted",
    "Pip's square at the bang: armchair right",
    "Pip's square after the bang: window seat right",
  ]
  expect tab.texts(css("#retraced small")) == ["10 of 10 right"] and tab.count(css(".square")) == 0
}

test "two things that have changed places look no different, until the verdict marks them missed" {
  set_time_limit(3m)
  tab = open_saved(all_read(1))
  fill_in_case_1(tab, :toy_chest, :towel)
  right = (tab.screen(), looks_of_squares(tab))
  fill_in(tab, :dad, :before, :towel)
  fill_in(tab, :juno, :before, :toy_chest)
  swapped = tab.screen().replace(": towel]", ": @]").replace(": toy chest]", ": towel]")
  expect (swapped.replace(": @]", ": toy chest]"), looks_of_squares(tab)) == right

  accuse(tab, :dad)
  expect stars(tab) == ["Named the culprit", "Dated the dial and all three true alibis"]
  expect tab.texts(css(".true-square.missed")) == [
    "Dad's square before the bang: toy chest you put the towel missed",
    "Juno's square before the bang: towel you put the toy chest missed",
  ]
  expect tab.texts(css("#retraced small")) == ["8 of 10 right"]
}

fn looks_of_squares(tab: BrowserTab) -> List<Text?> {
  Resident.all.flat_map(who => Column.all.map(it => tab.attribute(square(who, it), "class")))
}

test "choosing a square stops the replay at its moment, and on a phone brings it into view" {
  set_time_limit(2m)
  tab = open_house(is_animated: true)
  accuse(tab, :dad)
  tab.set_frame_rate(4)
  tab.click(true_square("Dad's square after"))
  wait_for_any_effect()
  expect tab.texts(css(".time")) == ["2:41 ago"]
  expect tab.texts(css(".caption span"))[1] == "tuning the radio"

  tab.resize(320, 640)
  tab.click(true_square("Pip's square at"))
  wait_until_drawn()
  expect tab.texts(css(".time")) == ["4:01 ago"]
  expect 0.0 <= tab.bounding_box(css(".replay")).y.round() < 640.0 - 187.0
  expect not tab.overflows_horizontally(css("html, .true-square"))
}

test "in case 5, the quirks change the armchair's date, but neither its clues nor its square" {
  set_time_limit(3m)
  tab = open_house(case_number: 5)
  read_things(tab, [:armchair])
  tab.click("Read the footprint by the armchair")
  fill_in(tab, :dad, :bang, :armchair)
  expect tab.texts(css(".reading .when, .reading .clues"))
    == ["3:34–3:21 ago skewed", "large slippers"]

  notes = tab.stored(:local, saved_key) else panic("she has notes")
  tab.store(
    :local,
    saved_key,
    notes.replace(`"quirks":[]`, `"quirks":` + json.encode(Quirk.all.map(it => Text(it.name)))),
  )
  expect tab.is_visible("6 of 6")

  // Dad left it 4:32 ago.
  expect tab.texts(css(".reading .when, .reading .clues")) == ["4:39–4:25 ago", "large slippers"]
  expect tab.texts(square(:dad, :bang)) == ["armchair"]
  expect tab.texts(css(".workable")) == ["12 of the 12 squares can be worked out."]

  accuse(tab, :dad)
  expect tab.texts(true_square("armchair")) == [
    "Dad's square before the bang: armchair missed",
    "Dad's square at the bang: thermostat dial you put the armchair missed",
  ]
}

test "the help explains the clues, the chart and the star, and opens at its top" {
  set_time_limit(2m)
  tab = open_house()
  (width, height) = each((320, 640), (1280, 800))
  tab.resize(width, height)
  tab.click("How to play")
  expect tab.texts(css(".help ul b"))
    == ["Read the size.", "Read the footprint.", "Fill in the chart.", "Never guess."]
  expect tab.bounding_box(css(".help h2")).y >= 0.0 and not tab.overflows_horizontally(css(".help"))
}
