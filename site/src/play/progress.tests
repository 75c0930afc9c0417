import ./samples { saved_text }

test "a case is begun by a reading, a quirk, a belief or an accusation, and they're in order" {
  text = saved_text(7, [
    (100, `{"things":["dial"]}`), (2, `{"quirks":["flue"]}`), (999, `{"believed":["gran"]}`),
    (10, `{"accused":"pip"}`), (1, `{"footprints":["radio"]}`), (3, `{}`), (4, `{"believed":[]}`),
  ])

  expect json.decode<Progress>(text).begun() == [1, 2, 10, 100, 999]
  expect Progress {}.begun() == []
}

test "notes under a number that's no case's get no row" {
  stray = each(0, -3, 1000)
  expect json.decode<Progress>(saved_text(1, [(stray, `{"accused":"dad"}`)])).begun() == []
}
