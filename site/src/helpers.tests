// Steps that the page's tests share.
import json
import test_tabs { BoundingBox, BrowserTab, css, open_blank_tab, wait }
import ./play/chart { Column }
import ./play/samples { saved_text }
import ./play/walker { Walker }
import ./play/words { capitalized }
import ./rules/household { Resident }
import ./rules/rooms { Room }
import ./rules/space { Point, point }
import ./rules/things { Thing }

pub const thermal_view = ".viewfinder canvas"

pub const saved_key = "house-in-heat"

// In case 1, these are on the hall's hot pipe, and on bare floor. Both are in view as she arrives.
pub const hall_pipe = point(520, 525)
pub const hall_floor = point(605, 485)

// A saved text in which only the open case has notes.
pub fn with_read(number: Int, things: [Thing]) -> Text {
  saved_text(number, [(number, json.fill(`{"things":?}`, things.map(it => Text(it.name))))])
}

pub fn all_read(number: Int) -> Text { with_read(number, Thing.all) }

// A saved text in which each of the first cases has the same notes.
pub fn first_cases(count: Size, notes: Str, open: Int = 1) -> Text {
  saved_text(open, List.filled_by(count, i => (i + 1, Text(notes))))
}

pub fn open_house(case_number: Int = 1, is_animated: Bool = false) -> BrowserTab {
  text = saved_text(case_number, [])
  open_saved(if case_number == 1 { none } else { text }, is_animated: is_animated)
}

pub fn open_by_touch(width: Int, height: Int) -> BrowserTab {
  open_saved(none, touch_screen: (width, height))
}

// Every frame has to be painted, so the tests ask for few. With less motion, a walk is instant.
pub fn open_saved(
  text: Str?,
  is_animated: Bool = false,
  touch_screen: (Int, Int)? = none,
) -> BrowserTab {
  tab = open_blank_tab()
  tab.set_frame_rate(10)
  tab.set_reduced_motion(not is_animated)
  if touch_screen is some((width, height)) {
    tab.add_touch_screen()
    tab.resize(width, height)
  }

  tab.store(:local, saved_key, text)
  tab.visit("/")
  tab
}

// The page drops a press that comes straight after another in the same place, as the second half of
// a double press.
pub fn wait_between_presses() { wait(1s) }

// This is long enough for a walk, a replay or a late click to show, if there were one.
pub fn wait_for_any_effect() { wait(1s) }

// The picture takes a moment to sharpen, a dialog or a notice to fade, and the page to scroll.
pub fn wait_until_drawn() { wait(1s) }

// Where she stands and which way she faces, as the plan shows it.
pub fn position_of(tab: BrowserTab) -> Text? { tab.attribute(css(".you"), "style") }

pub fn stars(tab: BrowserTab) -> List<Text> { tab.texts(css(".merits .is-earned")) }

// What a press may have done, whichever way she faces. `words` is all that the page says, apart
// from what's on the picture.
pub data Outcome { saved: Text?, place: List<Text>, words: List<Text> }

// The dial's ring, if she can see it, shows her tilt, and any scroll or zoom of the page.
pub data Snapshot { outcome: Outcome, position: Text?, dial: BoundingBox? }

pub fn snapshot_of(tab: BrowserTab) -> Snapshot {
  // A closed case has no plan.
  position = if tab.count(css(".verdict")) == 0 { position_of(tab) } else { none }
  styles = (position else "").split(';').list().map(it => Text(it.trim()))
  outcome = Outcome {
    saved: tab.stored(:local, saved_key),
    place: styles.filter(it => it.ends_with("%")).sorted(),
    words: tab.texts(css(".case-name, .finding, .controls, .notebook, dialog")),
  }

  ring = "Read the thermostat dial"
  Snapshot {
    outcome,
    position,
    dial: if tab.is_visible(ring) { tab.bounding_box(ring) } else { none },
  }
}

pub fn read_things(tab: BrowserTab, things: [Thing]) {
  for thing in things {
    tab.click("Go to the {thing.room.label}")
    tab.click("Read the {thing.label}")
  }
}

// This is in pixels from the window's corner, as are the places that `press_at` takes.
pub fn middle_in_window(tab: BrowserTab, target: Str) -> (F64, F64) {
  box = tab.bounding_box(target)
  (box.x + box.width / 2.0, box.y + box.height / 2.0)
}

pub type Pointer = mouse | finger

// Presses whatever is at a place in the window.
pub fn press_at(tab: BrowserTab, pointer: Pointer, place: (F64, F64), held_for: Duration = 0s) {
  front = css(if tab.count(css("dialog")) == 0 { "html" } else { "dialog" })
  corner = tab.bounding_box(front)
  (x, y) = (place.0 - corner.x, place.1 - corner.y)
  if pointer == :finger {
    tab.finger_down(front, x, y)
    wait(held_for)
    tab.finger_up()
  } else {
    tab.point_at(front, x, y)
    tab.pointer_down()
    wait(held_for)
    tab.pointer_up()
  }
}

// Where a place is in the picture, in pixels, just after she has been sent to a room.
pub fn pixel_of(tab: BrowserTab, room: Room, place: Point) -> (F64, F64) {
  var walker = Walker()
  walker.go_to_room(room)
  walker.finish_errand()
  (x, y) = walker.camera().project(place) else panic("it's behind her")
  picture = tab.bounding_box(css(thermal_view))
  (x * picture.width, y * picture.height)
}

// Each kind of thing that a press can land on in case 1. Only one on the wall does nothing.
pub type Spot = floor | quirk | wall | ring | footprint | plan

// Where a spot is in the window. All but the footprint, which this takes her to, are in the hall.
pub fn find(tab: BrowserTab, spot: Spot) -> (F64, F64) {
  picture = tab.bounding_box(css(thermal_view))
  (x, y) = match spot {
    :floor => pixel_of(tab, :hall, hall_floor)
    :quirk => pixel_of(tab, :hall, hall_pipe)
    :wall => (picture.width / 2.0, picture.height / 3.0)
    :ring => return middle_in_window(tab, "Read the thermostat dial")
    :plan => return middle_in_window(tab, "Go to the kitchen")
    :footprint => {
      read_things(tab, [:toy_chest])
      tab.click("Go to the footprint")
      return middle_in_window(tab, "Read the footprint by the toy chest")
    }
  }

  (picture.x + x, picture.y + y)
}

pub fn click_place(tab: BrowserTab, room: Room, place: Point) {
  tab.click("Go to the {room.label}")
  (x, y) = pixel_of(tab, room, place)
  tab.point_at(css(thermal_view), x, y)
  tab.pointer_down()
  tab.pointer_up()
  wait(100ms)
}

// A square of the chart, whatever it holds.
pub fn square(resident: Resident, column: Column) -> Text {
  css(`button[aria-label^="` + "{resident.label}'s square {column.phrase}" + `"]`)
}

pub fn choice(thing: Thing) -> Text { css(".choice", showing: capitalized(thing.label)) }

pub fn fill_in(tab: BrowserTab, resident: Resident, column: Column, thing: Thing) {
  tab.click(square(resident, column))
  tab.click(choice(thing))
}

pub fn fill_in_case_1(tab: BrowserTab, dads_first: Thing, junos_first: Thing) {
  rows: List<List<Thing?>> = [
    [none, :basin, :piano],
    [dads_first, :dial, :radio],
    [junos_first, :biscuit_jar, :cabinet],
    [none, :armchair, :window_seat],
  ]

  for i, resident in Resident.all {
    for j, column in Column.all {
      if rows[i][j] is some(thing) { fill_in(tab, resident, column, thing) }
    }
  }
}

pub fn accuse(tab: BrowserTab, resident: Resident) {
  tab.click("Accuse {resident.label}")
  tab.click("It was {resident.label}")
}

// Takes the focus to a control by Tab alone, and presses it.
fn press_by_keys(tab: BrowserTab, target: Str) {
  for _ in 0..60 {
    if tab.is_focused(target) { return tab.press("enter") }
    tab.press("tab")
  }

  panic("Tab never reaches {target}")
}

pub fn press_each(tab: BrowserTab, is_phone: Bool, targets: [Text]) {
  for target in targets {
    wait_between_presses()
    if is_phone { tab.tap(target) } else { press_by_keys(tab, target) }
    expect not tab.overflows_horizontally(css("html, dialog, dialog ul"))
  }
}
