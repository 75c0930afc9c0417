// The first half of a double click or tap may close the list of cases, and leave the second on the
// picture, where it would walk or log. The page's runtime drops such a press only on a control.

// These are in milliseconds and in pixels.
const longest_gap = 500.0
const widest_gap = 30.0

data Press { time: F64, x: F64, y: F64 }

var first_half: Press? = none

pub fn begin(event: PointerEvent) {
  @first_half = Press { time: event.time_stamp, x: event.client_x, y: event.client_y }
}

pub fn is_second_half(event: PointerEvent) -> Bool {
  first = @first_half else return false
  event.time_stamp - first.time <= longest_gap
    and max((event.client_x - first.x).abs(), (event.client_y - first.y).abs()) <= widest_gap
}
