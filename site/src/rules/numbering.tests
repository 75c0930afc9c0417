// Notes and accusations are saved by case number, so a number has to mean the same evening for
// good. If a change fails these tests, then it would put players' notes on another evening. Undo
// it, and never record new answers here.
import codec
import sha256 { sha256 }
import ./evening { Alibi }
import ./evidence { reading_of }
import ./household { Resident }
import ./invent { CaseNumber, invent_case, last_case }
import ./things { Thing }

fn alibi_text(alibi: Alibi) -> Text {
  match alibi {
    :at(thing) => "at {thing.name}"
    :in_room(room) => "in {room.name}"
    :busy(pastime) => "busy {pastime.name}"
  }
}

// It goes by names, as the saved notes do, and is sorted, since the order of the record isn't
// saved.
fn record_of(number: CaseNumber) -> List<Text> {
  evening = invent_case(number).evening
  lines = evening.touches.map(it => "{it.who.label()}: {it.thing.name} {it.age}")
    + Resident.all.map(it => "{it.label} says {alibi_text(evening.alibi_of(it))}")
    + evening.quirks.map(it => "quirk {it.name}")
  lines.sorted()
}

// Stands for the whole record of each of these cases.
fn fingerprint(first: CaseNumber, last: CaseNumber) -> Text {
  var text = ""
  for number in first..=last { text.add("{number}\n{record_of(number).join("\n")}\n") }
  codec.hex(sha256(text)[..8])
}

test "case 4 is the evening when Gran did it, and says that she was on a seat" {
  expect record_of(4) == [
    "Dad says in bedroom", "Dad: piano 151", "Dad: radio 239", "Dad: wardrobe 408",
    "Gran says busy sitting", "Gran: dial 239", "Gran: door_handle 15", "Gran: kitchen_chair 348",
    "Gran: sofa 112", "Juno says busy searching", "Juno: bookshelf 239", "Juno: record_player 158",
    "Juno: towel 316", "Pip says busy snacking", "Pip: basin 311", "Pip: biscuit_jar 239",
    "Pip: tape_deck 129", "The cat: armchair 168", "The cat: desk_chair 239", "quirk hall_pipe",
    "quirk hot_bottle", "quirk kitchen_riser", "quirk letterbox", "quirk loft_gap",
  ]
}

test "every number still means the evening that it first did" {
  set_time_limit(120s)
  expect fingerprint(1, 5) == "4700d96ddfe3c9d4"
  expect fingerprint(6, 199) == "94caa58fbc640bd1"
  expect fingerprint(200, 399) == "122e222def680bca"
  expect fingerprint(400, 599) == "b82e5a932cc693d1"
  expect fingerprint(600, 799) == "c92a368682bfdb76"
  expect fingerprint(800, 999) == "5a14d06aed063578"
}

test "every case still has the culprit and the readings that it first did" {
  set_time_limit(120s)
  var text = ""
  for number in 1..=last_case {
    case = invent_case(number)
    text.add("{number} {case.culprit.name}\n")
    for logged in [[], case.evening.quirks] {
      for thing in Thing.all.sorted_by(it => it.name) {
        reading = reading_of(case.evening, thing, logged)
        date = reading.period.map(it => "{it.oldest} to {it.newest}") else "no date"
        text.add("{thing.name} {reading.print.name} {reading.warmth} {reading.skew} {date}\n")
      }
    }
  }

  expect codec.hex(sha256(text)[..8]) == "f0a1c48edb0157fb"
}
