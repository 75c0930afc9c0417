import ../rules/evidence { reading_of }
import ../rules/examples { dads_evening }
import ../rules/things { Thing }

expect clock(0) == "0:00" and clock(65) == "1:05" and clock(600) == "10:00"
expect degrees(18_240) == "18.2°" and degrees(-860) == "-0.9°"
expect capitalized("sofa") == "Sofa" and capitalized("") == ""

fn advice_after(things: [Thing]) -> Text {
  advice(things.map(it => reading_of(dads_evening(), it, [])))
}

test "the advice is to read the dial, and then to find whatever skews a date" {
  expect advice_after([:fridge]).starts_with("Someone has turned up")
  expect advice_after([:dial, :fridge]).starts_with("The bang was 3:24–3:16 ago.")
  expect advice_after([:dial, :armchair]).starts_with("Something is warming the armchair")
}

// She matches a vague alibi to its things by the label that each has on the timeline.
test "a vague alibi has the label of the things that fit it, and of no others" {
  for pastime in Pastime.all.filter(it => it != :passing) {
    expect Pastime.all.filter(it => activity(:busy(pastime)).contains(it.label)) == [pastime]
  }
}

test "a card tells the cat from a person, and a seat from a handle" {
  shapes = [Thing.sofa, :armchair, :fridge].map(
    it => Text(account_of(reading_of(dads_evening(), it, [])).cut(',').0)
  )
  expect shapes
    == ["A round patch with a tail", "The shape of someone sitting", "The print of a hand"]
}

test "each case's number is read, whatever spaces are round it and zeros before it" {
  number = each(1..=999)
  for typed in ["{number}", " 00{number} ", "\u{a0}{"0".repeat(40)}{number}\u{3000}"] {
    expect case_number_in(typed) == number
  }
}

test "nothing else is a case's number" {
  typed = each(
    "",
    " ",
    "0",
    "000",
    "1000",
    "-3",
    "+3",
    "4.5",
    "4.",
    "1e2",
    "0x1",
    "1 2",
    "1_0",
    "wasde",
    "7a",
    "18446744073709551617",
  )
  expect case_number_in(typed) is none
}
