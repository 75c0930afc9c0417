// What the camera tells the player about a thing. It never says who touched it.
import ./cooling { Period, camera_error, date }
import ./evening { Alibi, Evening, Touch }
import ./sources { Quirk, quirk_source }
import ./things { Thing }

pub type Print = untouched | smudge | human | feline

// `warmth` is what the heat sources that she knows of don't account for. Of that, `skew` is really
// from quirks that she hasn't logged, and it throws `period` off until she does.
pub data Reading { thing: Thing, print: Print, warmth: Int, skew: Int, period: Period? }

fn print_of(touch: Touch) -> Print {
  if not touch.is_visible() {
    return if touch.warmth() > camera_error { :smudge } else { :untouched }
  }

  if touch.who == :cat { :feline } else { :human }
}

fn skew_on(thing: Thing, quirks: [Quirk], logged: [Quirk]) -> Int {
  claim if quirks.all(quirk => logged.has(quirk)) { result == 0 }

  var skew = 0
  for quirk in quirks {
    if not logged.has(quirk) { skew += quirk_source(quirk).warmth_at(thing.spot()) }
  }

  skew
}

pub fn reading_of(evening: Evening, thing: Thing, logged: [Quirk]) -> Reading {
  skew = skew_on(thing, evening.quirks, logged)
  touch = evening.touch_on(thing)
    else return Reading { thing, print: :untouched, warmth: skew, skew, period: none }
  warmth = touch.warmth() + skew
  period = if touch.is_visible() { date(thing.material, warmth) } else { none }
  Reading { thing, print: print_of(touch), warmth, skew, period }
}

// A skew that's within the camera's error still leaves the true age inside the period.
pub fn Reading.is_skewed(self) -> Bool { not (-camera_error <= @skew <= camera_error) }

pub proof fn a_sure_reading_has_the_true_age(evening: Evening, thing: Thing, logged: [Quirk]) {
  spec reading = reading_of(evening, thing, logged)
  claim if evening.touch_on(thing) is some(touch)
      and touch.is_visible()
      and not reading.is_skewed() {
    reading.period is some(period) and period.has(touch.age)
  }
}

// The seconds between two readings' periods, or none if either has no date.
pub fn Reading.gap_to(self, other: Reading) -> Int? { (try @period).gap_to(try other.period) }

// Whether this shows a person letting go of something that fits the alibi, as the dial was turned.
pub fn Reading.bears_out(self, alibi: Alibi, dial: Reading) -> Bool {
  @print == :human and alibi.fits(@thing) and @gap_to(dial) == some(0)
}

// Whether a player who read everything in the house, and logged these quirks, would believe it.
pub fn is_borne_out(alibi: Alibi, evening: Evening, logged: [Quirk]) -> Bool {
  dial = reading_of(evening, :dial, logged)
  Thing.all.any(thing => reading_of(evening, thing, logged).bears_out(alibi, dial))
}
