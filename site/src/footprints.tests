// The two clues to whose print is whose.
import test_tabs { BrowserTab, css }
import ./playing { open_house, read_things }
import ./rules/things { Thing }

with test_tabs

fn clues_on_rows(tab: BrowserTab) -> List<Text> { tab.texts(css(".reading .clues")) }

fn clues_on_card(tab: BrowserTab) -> List<Text> { tab.texts(css(".finding .whose")) }

test "each statement shows its resident's pair" {
  set_time_limit(2m)
  expect open_house().texts(css(".statement .clue"))
    == ["small, in slippers", "large, in slippers", "large, in socks", "small, in socks"]
}

test "a card and a row give the size, and say whether the footprint is waiting or has faded" {
  set_time_limit(2m)
  tab = open_house()
  read_things(tab, [:toy_chest])
  expect clues_on_card(tab) == ["The print is large. A footprint is waiting."]
  expect clues_on_rows(tab) == ["large footprint waiting"]
  read_things(tab, [:towel])
  expect clues_on_card(tab) == ["The print is large. The footprint has faded."]
  expect clues_on_rows(tab).sorted() == ["large footprint faded", "large footprint waiting"]
}

test "the dial, the cat's print and a faint one give no clue" {
  set_time_limit(2m)
  tab = open_house()
  for thing in [Thing.dial, :sofa, :bath_tap] {
    read_things(tab, [thing])
    expect clues_on_card(tab) == [] and clues_on_rows(tab) == []
  }
}
