// Filling in the chart.
import test_tabs { BrowserTab, css, open_tab, wait }
import ./helpers {
  accuse, all_read, choice, fill_in, open_by_touch, open_house, open_saved, position_of, press_each,
  read_things, square, wait_for_any_effect,
}
import ./play/chart { Column }
import ./rules/household { Resident }
import ./rules/things { Thing }

with test_tabs

// What's in the chart, by square.
fn filled(tab: BrowserTab) -> List<Text> {
  var names = List<Text>()
  for resident in Resident.all {
    for column in Column.all {
      [text] = tab.texts(square(resident, column)) else panic("there's one of each square")
      if text != "" { names.push("{resident.name} {column.name}: {text}") }
    }
  }

  names
}

test "a fresh chart is empty, says how many squares can be worked out, and has nothing to place" {
  set_time_limit(2m)
  (number, count) = each((1, 10), (2, 8), (5, 12), (49, 5))
  tab = open_house(case_number: number)
  expect tab.texts(css(".workable")) == ["{count} of the 12 squares can be worked out."]
  expect tab.texts(css(".squares th")) == ["Who", "Before", "At the bang", "After"]
  expect filled(tab) == []
  tab.click(square(:juno, :bang))
  expect tab.is_visible("Read a thing, and it can go here.") and tab.count(css(".choice")) == 0
}

test "by finger on a phone or by keys alone, things are placed, moved, replaced, kept and erased" {
  set_time_limit(5m)
  is_phone = each(true, false)
  tab = if is_phone { open_by_touch(320, 640) } else { open_house() }
  press_each(tab, is_phone, ["Read the thermostat dial", "Go to the bedroom", "Read the radio"])
  press_each(tab, is_phone, [square(:gran, :before)])
  expect tab.texts(css(".choice b")) == ["Thermostat dial", "Radio"]
  press_each(tab, is_phone, [choice(:radio)])
  expect filled(tab) == ["gran before: radio"]
  press_each(tab, is_phone, [square(:dad, :after), choice(:radio)])
  expect filled(tab) == ["dad after: radio"] and tab.is_focused(square(:dad, :after))
  press_each(tab, is_phone, [square(:dad, :after), choice(:dial)])
  tab.reload()
  expect filled(tab) == ["dad after: thermostat dial"]

  press_each(tab, is_phone, [square(:pip, :bang), choice(:radio)])
  press_each(tab, is_phone, [square(:dad, :after), "Empty this square"])
  expect filled(tab) == ["pip bang: radio"]
  press_each(tab, is_phone, ["Accuse Dad", "It was Dad", "Start this one over", "Start over"])
  press_each(tab, is_phone, ["Go to the bedroom"])
  expect filled(tab) == [] and tab.count(css(".ring.footprint")) == 0
}

test "while choosing, she sees each thing's date, remarks and clues, and where it is now" {
  set_time_limit(2m)
  tab = open_house(case_number: 5)
  read_things(tab, [:sofa, :armchair])
  tab.click("Read the footprint by the armchair")
  fill_in(tab, :juno, :after, :sofa)
  tab.click(square(:dad, :bang))
  expect tab.texts(css(".choice .when")) == ["4:26–4:11 ago the cat skewed", "3:34–3:21 ago skewed"]
  expect tab.texts(css(".choice .clues")) == ["large slippers"]
  expect tab.texts(css(".choice .home")) == ["Now in Juno's square after the bang"]
  expect tab.texts(css(".chooser p")) == [
    "Dad is large, in slippers, and says: “At the bang I was busy with something in the sitting room.”",
  ]

  tab.press("escape")
  expect filled(tab) == ["juno after: sofa"] and tab.count(css(".chooser")) == 0
}

test "at 320 pixels, every square and choice is large enough for a finger, and no name is cut off" {
  set_time_limit(3m)
  tab = open_saved(all_read(5))
  tab.resize(320, 640)
  for i, thing in [Thing.dial, :door_handle, :wardrobe, :bookshelf, :record_player, :cabinet] {
    fill_in(tab, Resident.all[i % 4], Column.all[i % 3], thing)
  }

  expect not tab.overflows_horizontally(css("html, .square, .who"))
  expect tab.bounding_boxes(css(".square")).all(it => it.x + it.width <= 320.0)
  tab.click(square(:pip, :after))
  boxes = tab.bounding_boxes(css(".square, .choice"))
  expect boxes.size == 12 + 22 and boxes.all(it => it.width >= 44.0 and it.height >= 44.0)
  expect not tab.overflows_horizontally(css(".chooser, .chooser ul, .choice"))
}

test "choosing stops a walk, and a double click on a square chooses nothing" {
  set_time_limit(2m)
  tab = open_saved(all_read(1))
  tab.resize(320, 640)
  tab.key_down("w")
  tab.double_click(square(:juno, :bang))
  start = position_of(tab)
  tab.key_up("w")
  tab.press("escape")
  wait_for_any_effect()
  expect position_of(tab) == start and filled(tab) == []
}

test "two tabs share one chart, and a choice never lands on another case or a closed one" {
  set_time_limit(2m)
  (first, second) = (open_saved(all_read(1)), open_tab("/"))
  first.click(square(:gran, :before))
  fill_in(second, :dad, :after, :radio)
  fill_in(second, :pip, :after, :sofa)
  first.click(choice(:radio))
  expect filled(second) == ["gran before: radio", "pip after: sofa"]

  first.click(square(:dad, :bang))
  second.click("Next case")
  expect first.count(css(".chooser")) == 0 and filled(first) == []
  first.click(square(:dad, :bang))
  accuse(second, :dad)
  expect first.count(css(".chooser")) == 0
}
