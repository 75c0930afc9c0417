// How times, temperatures and alibis are put into words, and how a case's number is read.
import unicode
import ../rules/cooling { Period, degree }
import ../rules/evening { Alibi, Evening }
import ../rules/evidence { Reading, a_sure_reading_has_the_true_age, reading_of }
import ../rules/household { Resident, pair_of }
import ../rules/invent { CaseNumber }
import ../rules/sources { Quirk }
import ../rules/things { Pastime, Thing }
import ./chart { Square }
import ./clues { Clues }

pub fn clock(seconds: Int) -> Text { "{seconds / 60}:{(seconds % 60).zero_pad(2)}" }

pub fn degrees(temperature: Int) -> Text { "{(F64(temperature) / F64(degree)).to_fixed(1)}°" }

pub fn span(period: Period) -> Text { "{clock(period.oldest)}–{clock(period.newest)} ago" }

pub fn capitalized(text: Str) -> Text {
  text.first_bytes(1).upper_ascii() + text[min(1, text.size)..]
}

// What follows "At the bang I was".
pub fn activity(alibi: Alibi) -> Text {
  match alibi {
    :at(thing) => thing.doing
    :in_room(room) => "busy with something in the {room.label}"
    :busy(pastime) => vaguely(pastime)
  }
}

table vaguely(pastime: Pastime) -> Str {
  :washing   => "washing or drying something"
  :snacking  => "looking for food"
  :sitting   => "on a seat somewhere"
  :listening => "seeing about some music"
  :searching => "rummaging through storage"
  :passing   => "on my way out"
}

// The short form, for the timeline.
pub fn date_of(reading: Reading) -> Text {
  if reading.period is some(period) { return span(period) }
  match reading.print {
    :untouched => "no print"
    :smudge => "too faint to date"
    else => "can't be dated yet"
  }
}

pub table Remark | label: Str {
  cat            | "the cat"
  skewed         | "skewed"
}

// What the timeline says below a reading's date.
pub fn remarks_on(reading: Reading) -> List<Remark> {
  claim result.has(:cat) == (reading.print == :feline)
  claim if reading.skew == 0 { not result.has(:skewed) }

  var remarks = List<Remark>()
  if reading.print == :feline { remarks.push(:cat) }
  if reading.is_skewed() and reading.print is :human | :feline { remarks.push(:skewed) }
  remarks
}

pub proof fn a_date_is_true_or_says_skewed(evening: Evening, thing: Thing, logged: [Quirk]) {
  spec reading = reading_of(evening, thing, logged)
  claim if reading.period is some(period) and not remarks_on(reading).has(:skewed) {
    evening.touch_on(thing) is some(touch) and period.has(touch.age)
  }

  a_sure_reading_has_the_true_age(evening, thing, logged)
}

// The long form, for a reading's own card.
pub fn account_of(reading: Reading) -> Text {
  print = match reading.print {
    :untouched =>
      return "There's no print here. Either nobody touched it, or it has cooled completely."
    :smudge => return "This was touched, but the print has faded too far to date."
    :feline => "A round patch with a tail"
    :human if reading.thing.is_seat() => "The shape of someone sitting"
    :human => "The print of a hand"
  }

  seen = "{print}, {degrees(reading.warmth)} warmer than it should be."
  period = reading.period else return "{seen} No touch alone would leave that."
  "{seen} It {if reading.is_skewed() { "seems to have been" } else { "was" }} let go {span(period)}."
}

pub fn pair_in_words(resident: Resident) -> Text {
  "{pair_of(resident).build.name}, in {pair_of(resident).footwear.name}"
}

// What a thing's card says about whose print it has.
pub fn account_of_clues(clues: Clues) -> Text? {
  footprint = match try clues.footprint {
    :faded => "The footprint has faded."
    :waiting => "A footprint is waiting."
    :read(footwear) => "The footprint shows {footwear.name}."
  }

  if clues.build is some(build) { "The print is {build.name}. {footprint}" } else { footprint }
}

pub fn warning_for(reading: Reading) -> Text? {
  if not reading.is_skewed() { return none }
  "Something that you haven't logged is {effect_of(reading)} it."
}

fn effect_of(reading: Reading) -> Str {
  if reading.skew > 0 { "warming" } else { "chilling" }
}

pub fn name_of(square: Square) -> Text { "{square.resident.label}'s square {square.column.phrase}" }

// What the player should do next.
pub fn advice(readings: [Reading]) -> Text {
  dial = readings.first_where(it => it.thing == :dial)?.period
    else return "Someone has turned up the thermostat. Read its dial, in the hall, to learn when."
  if readings.first_where(it => it.is_skewed() and it.print == :human) is some(skewed) {
    return "Something is {effect_of(skewed)} the {skewed.thing.label}, so its date is off. Find the source and click it."
  }

  "The bang was {span(dial)}. Three alibis have a print from just then. One doesn't."
}

// Only digits will do, apart from the spaces round them.
pub fn case_number_in(typed: Str) -> CaseNumber? {
  CaseNumber.of(try unicode.trim(typed).parse_digits(10))
}
