// What she needs is in view, and nothing is printed over it.
import test_tabs { BoundingBox, BrowserTab, css }
import ./helpers { all_read, open_house, open_saved, saved_key, thermal_view }
import ./rules/rooms { Room }

with test_tabs

fn is_inside(box: BoundingBox, frame: BoundingBox) -> Bool {
  frame.x <= box.x
    and box.x + box.width <= frame.x + frame.width
    and frame.y <= box.y
    and box.y + box.height <= frame.y + frame.height
}

fn are_hints_and_picture_in_view(tab: BrowserTab) -> Bool {
  window = BoundingBox { x: 0.0, y: 0.0, width: 1280.0, height: 800.0 }
  tab.bounding_boxes(css(".quirk, {thermal_view}")).all(it => is_inside(it, window))
}

test "with all of case 5 read, its six hints are in view, and things with no print are named" {
  set_time_limit(2m)
  tab = open_saved(all_read(5))
  expect tab.count(css(".reading")) == 22 and tab.count(css(".quirk")) == 6
  expect are_hints_and_picture_in_view(tab)
  expect tab.texts(css(".reading b"))[15..]
    == ["Kitchen tap", "Bath tap", "Towel", "Wardrobe door", "Radio", "Bookshelf", "Desk chair"]
  expect tab.count(css(".reading"), showing: "no print") == 7
}

// These have 3, 4, 5 and 6 quirks. Case 965 also has the most prints that are too faint to date.
test "reading never moves the hints, and a thing with no print takes less room than a dated one" {
  set_time_limit(3m)
  number = each(1, 2, 4, 965)
  tab = open_house(case_number: number)
  hints = tab.bounding_boxes(css(".quirk"))
  tab.store(:local, saved_key, all_read(number))
  tab.reload()
  expect tab.bounding_boxes(css(".quirk")) == hints and are_hints_and_picture_in_view(tab)

  for width in [1280, 320] {
    tab.resize(width, 800)
    dated = tab.bounding_boxes(css(".reading", showing: " ago"))
    for bare in tab.bounding_boxes(css(".reading", showing: "no print")) {
      expect dated.all(it => bare.height < it.height * 0.75)
    }
  }
}

test "on arriving in case 5's sitting room, the meter's figure is clear of the sofa's label" {
  set_time_limit(2m)
  tab = open_saved(all_read(5))
  tab.click("Go to the sitting room")
  expect tab.texts(css(".meter b")) == ["17.1°"]
  label = tab.bounding_box(css(".ring span", showing: "sofa"))
  expect not tab.bounding_box(css(".meter b")).overlaps(label)
}

test "on arriving in any room, the meter's figure covers no label" {
  set_time_limit(2m)
  tab = open_saved(all_read(5))
  for room in Room.all {
    tab.click("Go to the {room.label}")
    figure = tab.bounding_box(css(".meter p"))
    expect not tab.bounding_boxes(css(".ring span")).any(it => it.overlaps(figure))
  }
}

test "wherever she aims, the picture's edge doesn't cut off the meter's figure" {
  set_time_limit(2m)
  tab = open_house()
  tab.resize(each(1280, 320), 800)
  picture = tab.bounding_box(css(thermal_view))
  for across in [0.02, 0.35, 0.65, 0.67, 0.98] {
    for y in [2.0, picture.height * 0.6, picture.height - 2.0] {
      tab.point_at(css(thermal_view), picture.width * across, y)
      expect is_inside(tab.bounding_box(css(".meter b")), picture)
    }
  }
}

fn is_axis_legible(tab: BrowserTab) -> Bool {
  [start, end] = tab.bounding_boxes(css(".axis span")) else panic("it has two labels")
  start.x + start.width + 8.0 <= end.x and not tab.overflows_horizontally(css("html, .axis span"))
}

test "at 320 pixels wide, the axis's labels stand apart, and the page doesn't scroll sideways" {
  set_time_limit(2m)
  tab = open_house()
  tab.resize(320, 640)
  tab.click("Read the thermostat dial")
  expect tab.texts(css(".axis span")) == ["10 min ago", "now"] and is_axis_legible(tab)
}

test "at any width, nothing on a full timeline is printed over anything else" {
  set_time_limit(2m)
  tab = open_saved(all_read(each(5, 965)))
  for width in [300, 320, 340, 360, 390, 640, 999, 1000, 1280] {
    tab.resize(width, 800)
    words = tab.bounding_boxes(css(".axis span, .reading b, .reading small, .when span"))
    for i, box in words {
      expect not words[..i].any(it => shrunk(it).overlaps(shrunk(box)))
    }

    expect is_axis_legible(tab)
  }
}

// Lines that only touch don't count as overlapping.
fn shrunk(box: BoundingBox) -> BoundingBox {
  BoundingBox { ..box, y: box.y + 0.5, height: box.height - 1.0 }
}
