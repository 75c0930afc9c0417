test "cooling follows the exponential curve" (material: Material, age: Age) {
  exact = 12.0 * (F64(material.keeps) / 10_000.0).powi(age)

  // Each second's rounding loses up to a thousandth of a degree.
  expect (F64(warmth_after(material, age)) / 1000.0).is_near(exact, 0.25)
}

test "after five minutes metal can't be relied on, and a cushion is still hot" {
  expect warmth_after(:metal, 240) > plainly_visible
  expect warmth_after(:metal, 300) < plainly_visible
  expect warmth_after(:cushion, 300) > 7 * degree
}

test "the same warmth is recent on metal and old on a cushion" {
  // These are ln(2) / 0.00904 and ln(2) / 0.0016, less a little for the rounding.
  expect date(:metal, 6 * degree)?.has(76) == true
  expect date(:cushion, 6 * degree)?.has(420) == true
}

// The slowest fall at the edge of visibility is about 4 thousandths a second, on old wood, and the
// camera's error spans 200 of them.
test "a visible trace is dated to within a minute" (material: Material, age: Age) {
  warmth = warmth_after(material, age)
  if warmth < plainly_visible { return }
  period = date(material, warmth) else panic("a real trace has a date")
  expect period.has(age) and period.oldest - period.newest <= 60
}

test "warmth that no touch could leave has no date" {
  expect date(:wood, 13 * degree) is none
  expect date(:cushion, 2 * degree) is none
  expect date(:metal, -degree) is none
}

test "periods that share a second have no gap" {
  period = Period { newest: 100, oldest: 120 }
  expect period.gap_to(Period { newest: 120, oldest: 130 }) == 0
  expect period.gap_to(Period { newest: 125, oldest: 130 }) == 5
  expect period.gap_to(Period { newest: 60, oldest: 70 }) == 30
}
