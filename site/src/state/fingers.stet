// The fingers that are on the picture.

var down = Set<Int>()
var has_had_two = false

// This is true from when a second finger lands until all have lifted. Meanwhile nothing turns the
// view, walks, reads or logs.
pub fn is_pinching() -> Bool { @has_had_two }

pub fn land(event: PointerEvent) {
  if not event.touch { return }
  @down.add(event.id)
  if @down.size > 1 { @has_had_two = true }
}

pub fn lift(event: PointerEvent) {
  @down.swap_remove(event.id)
  if @down.is_empty() { @has_had_two = false }
}

pub fn lift_all() {
  @down = Set<Int>()
  @has_had_two = false
}
