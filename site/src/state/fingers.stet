// The fingers that are on the picture.

var down = Set<Int>()

// This is true from when a second finger lands until all have lifted. Meanwhile nothing turns the
// view, walks, reads or logs.
pub var is_pinching = false

pub fn land(event: PointerEvent) {
  if not event.touch { return }
  @down.add(event.id)
  if @down.size > 1 { @is_pinching = true }
}

pub fn lift(event: PointerEvent) {
  @down.swap_remove(event.id)
  if @down.is_empty() { @is_pinching = false }
}

pub fn lift_all() {
  @down = Set<Int>()
  @is_pinching = false
}
