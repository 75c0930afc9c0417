// Opening the notes that were saved before.
import json
import test_tabs { BrowserTab, css, open_tab, wait }
import ./helpers {
  first_cases, open_house, open_saved, read_things, saved_key, square, stars, wait_until_drawn,
}
import ./play/samples { saved_text }
import ./rules/household { Resident }

with test_tabs

// Never change this text. Players have notes like it, which every later page has to open.
const every_name = """
  \{"open":5,"notebooks":[[5,\{"things":["dial","door_handle","kitchen_tap","fridge","biscuit_jar",
  "kitchen_chair","bath_tap","basin","towel","bed","wardrobe","radio","toy_chest","sofa","armchair",
  "piano","record_player","bookshelf","cabinet","tape_deck","desk_chair","window_seat"],
  "quirks":["hall_pipe","letterbox","kitchen_riser","cat_flap","bath_pipe","air_brick","hot_bottle",
  "loft_gap","flue","floor_gap","mouse_nest","loose_sash"],"believed":["gran","dad","juno","pip"]}],
  [6,\{"things":[],"quirks":[],"believed":[],"accused":"gran"}]]}
  """

test "notes that name every thing, quirk and resident still open" {
  set_time_limit(2m)
  tab = open_saved(every_name)
  expect tab.count(css(".reading")) == 22 and tab.is_visible("6 of 6")
  expect Resident.all.all(it => tab.is_checked("Believe {it.label}"))
  tab.click("Next case")
  expect tab.has_text(css(".verdict h2"), "Gran.")
}

// Never change this one either.
const with_a_chart = """
  \{"open":1,"notebooks":[[1,\{"things":["dial","toy_chest","radio"],"footprints":["toy_chest"],
  "quirks":[],"believed":[],"chart":\{"squares":[[\{"resident":"gran","column":"before"},"radio"],
  [\{"resident":"dad","column":"bang"},"dial"],[\{"resident":"pip","column":"after"},"toy_chest"]]}}]]}
  """

test "notes with a footprint, and a thing in each column of the chart, still open" {
  set_time_limit(2m)
  tab = open_saved(with_a_chart)
  expect tab.texts(css(".reading .clues")) == ["large slippers", "large footprint waiting"]
  expect [square(:gran, :before), square(:dad, :bang), square(:pip, :after)].flat_map(
    it => tab.texts(it)
  ) == ["radio", "thermostat dial", "toy chest"]
}

test "notes from before there was a chart keep their stars, and miss the fourth" {
  set_time_limit(2m)
  tab = open_saved(saved_text(1, [
    (1, `{"things":["dial"],"quirks":[],"believed":[],"accused":"dad"}`),
    (2, `{"things":["radio"],"quirks":[],"believed":[],"accused":null}`),
  ]))
  expect tab.is_visible("Yes, it was Dad.") and notices(tab) == []
  expect stars(tab) == ["Named the culprit"]
  expect tab.count(css(".merits li")) == 4
  tab.click("Next case")
  expect tab.count(css(".square.is-empty")) == 12
  expect tab.texts(css(".reading .clues")) == ["small footprint waiting"]
}

fn three_notebooks(open: Int, second_thing: Str) -> Text {
  saved_text(open, [
    (1, `{"things":["dial"],"quirks":[],"believed":[],"accused":"dad"}`),
    (2, json.fill(`{"things":[?],"quirks":[],"believed":[],"accused":null}`, second_thing)),
    (3, `{"things":["dial"],"quirks":[],"believed":[],"accused":null}`),
  ])
}

fn notices(tab: BrowserTab) -> List<Text> {
  tab.texts(css(".toast")).map(it => it.replace(" ×", ""))
}

// What she has read in the next case.
fn read_in_next(tab: BrowserTab) -> List<Text> {
  tab.click("Next case")
  tab.texts(css(".reading b"))
}

test "a misspelled thing costs only its own case's notes, and the page says so until she saves" {
  set_time_limit(2m)
  tab = open_saved(three_notebooks(1, "dail"))
  expect tab.is_visible("Yes, it was Dad.")
  tab.reload()
  wait(1m)
  expect notices(tab) == ["Your notes on case 2 couldn't be read, so it starts afresh."]
  expect read_in_next(tab) == [] and read_in_next(tab) == ["Thermostat dial"]

  tab.click("Previous case")
  read_things(tab, [:dial])
  tab.reload()
  expect notices(tab) == [] and tab.texts(css(".reading b")) == ["Thermostat dial"]
  expect read_in_next(tab) == ["Thermostat dial"]
  for _ in 0..2 { tab.click("Previous case") }
  expect tab.is_visible("Yes, it was Dad.")
  expect tab.stored(:local, "{saved_key}.unread") == three_notebooks(1, "dail")
}

test "a bad number for the open case opens case 1, and costs no notes" {
  set_time_limit(2m)
  tab = open_saved(three_notebooks(5000, "dial"))
  expect tab.is_visible("Yes, it was Dad.") and notices(tab) == []
  expect read_in_next(tab) == ["Thermostat dial"] and read_in_next(tab) == ["Thermostat dial"]
  expect tab.stored(:local, "{saved_key}.unread") == three_notebooks(5000, "dial")

  fresh = open_house(case_number: 5000)
  expect fresh.has_text(css(".advice"), "Read its dial") and fresh.is_visible("0 of 3")
}

test "if nothing can be read, she starts afresh and is told, as she isn't on a first visit" {
  set_time_limit(2m)
  tab = open_saved("not notes")
  expect tab.texts(css(".case-name b")) == ["Case 1"] and tab.count(css(".reading")) == 0
  expect notices(tab) == ["Your saved notes couldn't be read, so every case starts afresh."]
  tab.click("Believe Pip")
  tab.reload()
  expect notices(tab) == [] and tab.stored(:local, "{saved_key}.unread") == "not notes"

  expect notices(open_saved(none)) == []
}

test "two tabs that open the same damaged text keep each other's new notes" {
  set_time_limit(2m)
  (first, second) = (open_saved(three_notebooks(2, "dail")), open_tab("/"))
  first.click("Believe Gran")
  second.click("Believe Pip")
  expect first.is_checked("Believe Pip") and second.is_checked("Believe Gran")
  expect read_in_next(second) == ["Thermostat dial"]
}

test "a page that's open when the text is damaged goes on with the notes that it had" {
  set_time_limit(2m)
  tab = open_saved(three_notebooks(2, "dial"))
  tab.store(:local, saved_key, three_notebooks(2, "dail"))
  tab.click("Believe Pip")
  tab.reload()
  expect notices(tab) == [] and tab.texts(css(".reading b")) == ["Thermostat dial"]
  expect read_in_next(tab) == ["Thermostat dial"]
}

test "a page that's open when the text is damaged tells her as it sets the text aside, just once" {
  set_time_limit(2m)
  damaged =
    each(three_notebooks(2, "dail"), three_notebooks(2, "dial").replace("accused", "acused"))
  tab = open_saved(three_notebooks(2, "dial"))
  tab.store(:local, saved_key, damaged, is_heard: each(true, false))
  for label in ["Believe Pip", "Believe Gran", "Previous case"] { tab.click(label) }
  expect notices(tab) == ["Some of your saved notes couldn't be read."]
  expect tab.is_visible("Yes, it was Dad.") and tab.stored(:local, "{saved_key}.unread") == damaged
}

test "a save that fails leaves the damaged text, and the next keeps what was salvaged" {
  set_time_limit(2m)
  tab = open_saved(three_notebooks(2, "dail"))
  tab.set_storage_full(true)
  tab.click("Believe Gran")
  expect tab.stored(:local, saved_key) == three_notebooks(2, "dail")
  tab.set_storage_full(false)
  tab.click("Believe Pip")
  tab.reload()
  expect tab.is_checked("Believe Pip") and read_in_next(tab) == ["Thermostat dial"]
  expect tab.stored(:local, "{saved_key}.unread") == three_notebooks(2, "dail")
}

test "a notice that names all 999 cases can be read and dismissed on a phone" {
  set_time_limit(2m)
  tab = open_saved(first_cases(999, "7"))
  tab.resize(320, 568)
  expect tab.has_text(css(".toast"), "cases 1, 2, 3, ") and tab.has_text(css(".toast"), "and 999 ")
  box = tab.bounding_box(css(".toast"))
  expect box.y >= 0.0 and box.y + box.height <= 568.0
  tab.click("Dismiss")
  wait_until_drawn()
  expect notices(tab) == []
}

test "a misspelled field in a case's notes costs just that case, and she's told" {
  set_time_limit(2m)
  notes = each(
    `{"things":["dial"],"acused":"dad"}`,
    `{"thngs":["dial"],"accused":"dad"}`,
    `{"things":["dial"],"chart":{"sqares":[]}}`,
  )
  text = saved_text(1, [(1, notes), (2, `{"things":["radio"]}`)])
  tab = open_saved(text)
  expect notices(tab) == ["Your notes on case 1 couldn't be read, so it starts afresh."]
  expect tab.is_visible("0 of 3") and tab.count(css(".reading")) == 0
  expect read_in_next(tab) == ["Radio"] and tab.stored(:local, "{saved_key}.unread") == text
  expect notices(tab).size == 1
}

test "a misspelled field outside the notes costs no readable case, and she's told" {
  set_time_limit(2m)
  (text, notice, kept) = each(
    (
      `{"open":1,"notebook":[[1,{"things":["dial"]}]]}`,
      "Your saved notes couldn't be read, so every case starts afresh.",
      "",
    ),
    (
      `{"opn":2,"notebooks":[[2,{"things":["radio"]}]]}`,
      "Some of your saved notes couldn't be read.",
      "Radio",
    ),
  )
  tab = open_saved(text)
  expect notices(tab) == [notice] and tab.texts(css(".case-name b")) == ["Case 1"]
  expect read_in_next(tab).join("") == kept and tab.stored(:local, "{saved_key}.unread") == text
}

test "damage both in a case's notes and outside them gets one notice, which tells of both" {
  set_time_limit(2m)
  text = `{"open":1,"x":0,"notebooks":[[1,{"things":["dail"]}],[2,{"things":["radio"]}]]}`
  notice = "Your notes on case 1 couldn't be read, so it starts afresh."
    + " Some other notes couldn't be read either."
  tab = open_saved(text)
  expect notices(tab) == [notice]
  expect read_in_next(tab) == ["Radio"] and notices(tab) == [notice]
  expect tab.stored(:local, "{saved_key}.unread") == text
}

test "a field that's absent isn't damage" {
  set_time_limit(2m)
  tab = open_saved(
    each(`{"open":5}`, `{"notebooks":[]}`, `{"open":1,"notebooks":[[1,{"things":["dial"]}]]}`)
  )
  expect notices(tab) == []
  tab.click("Next case")
  expect tab.stored(:local, "{saved_key}.unread") is none
}
