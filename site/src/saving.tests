// Opening the notes that were saved before.
import test_tabs { BrowserTab, css }
import ./playing { open_saved }
import ./rules/household { Resident }

with test_tabs

// Never change this text. Players have notes like it, which every later page has to open.
const every_name = """
  \{"open":5,"notebooks":[[5,\{"things":["dial","door_handle","kitchen_tap","fridge","biscuit_jar",
  "kitchen_chair","bath_tap","basin","towel","bed","wardrobe","radio","toy_chest","sofa","armchair",
  "piano","record_player","bookshelf","cabinet","tape_deck","desk_chair","window_seat"],
  "quirks":["hall_pipe","letterbox","kitchen_riser","cat_flap","bath_pipe","air_brick","hot_bottle",
  "loft_gap","flue","floor_gap","mouse_nest","loose_sash"],"believed":["gran","dad","juno","pip"]}],
  [6,\{"things":[],"quirks":[],"believed":[],"accused":"gran"}]]}
  """

test "notes that name every thing, quirk and resident still open" {
  set_time_limit(2m)
  tab = open_saved(every_name)
  expect tab.count(css(".reading")) == 22 and tab.is_visible("6 of 6")
  expect Resident.all.all(it => tab.is_checked("Believe {it.label}"))
  tab.click("Next case")
  expect tab.has_text(css(".verdict h2"), "Gran.")
}
