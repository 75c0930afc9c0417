// How a touch fades, and how to tell its age from the warmth that's left. Temperatures are whole
// thousandths of a degree, so that every browser gets the same answer and the claims are exact.

pub const degree = 1000

// The story covers the last ten minutes, and an Age is a number of seconds before now.
pub const story_length = 600
pub type Age = Int where 0 <= it <= story_length

// How much warmer a surface is at the moment that someone lets go of it.
pub const fresh_warmth = 12 * degree
pub type Warmth = Int where 0 <= it <= fresh_warmth

// A trace is only relied on while it's at least this warm.
pub const plainly_visible = 1 * degree

// The camera can't tell apart two temperatures that are this close.
pub const camera_error = 100

// Each second, a material keeps `keeps` ten-thousandths of its extra warmth.
pub table Material | keeps: Int | pace: Str {
  metal            | 9910       | "cools very fast"
  china            | 9938       | "cools fast"
  plastic          | 9955       | "cools steadily"
  wood             | 9967       | "cools slowly"
  cushion          | 9984       | "stays warm"
}

fn a_second_later(material: Material, warmth: Warmth) -> Warmth { warmth * material.keeps / 10_000 }

// Newton's law of cooling, a second at a time.
pub spec fn cooled(material: Material, seconds: Int) -> Int {
  claim 0 <= result <= fresh_warmth

  if seconds <= 0 { fresh_warmth } else { cooled(material, seconds - 1) * material.keeps / 10_000 }
}

pub fn warmth_after(material: Material, age: Age) -> Warmth {
  claim result == cooled(material, age)

  var warmth: Warmth = fresh_warmth
  for second in 0..age {
    invariant warmth == cooled(material, second)

    warmth = a_second_later(material, warmth)
  }

  warmth
}

pub proof fn a_trace_never_warms_up(material: Material, earlier: Age, later: Age) {
  require earlier <= later
  claim cooled(material, later) <= cooled(material, earlier)

  if earlier < later { a_trace_never_warms_up(material, earlier, later - 1) }
}

pub proof fn metal_fades_first_and_cushions_last(material: Material, age: Age) {
  claim cooled(:metal, age) <= cooled(material, age) <= cooled(:cushion, age)

  if age > 0 { metal_fades_first_and_cushions_last(material, age - 1) }
}

// A stretch of the story, which includes both of its ends.
pub data Period { newest: Age, oldest: Age } where newest <= oldest

pub fn Period.has(self, age: Int) -> Bool { @newest <= age <= @oldest }

pub fn Period.middle(self) -> Age { (@newest + @oldest) / 2 }

// The seconds between two periods, or 0 if they overlap.
pub fn Period.gap_to(self, other: Period) -> Int {
  max(0, max(@newest - other.oldest, other.newest - @oldest))
}

pub spec fn could_be(material: Material, age: Int, measured: Int) -> Bool {
  measured - camera_error <= cooled(material, age) <= measured + camera_error
}

// When a surface could have been let go, if it's now `measured` warmer than it would have been.
pub fn date(material: Material, measured: Int) -> Period? {
  // The period holds every age that fits the measurement, and is no wider than that takes.
  claim every age in 0..=story_length {
    if could_be(material, age, measured) { result is some(period) and period.has(age) }
  }

  claim if result is some(period) {
    could_be(material, period.newest, measured) and could_be(material, period.oldest, measured)
  }

  var found: Period? = none
  var warmth: Warmth = fresh_warmth
  for age in 0..=story_length {
    invariant warmth == cooled(material, age)

    if warmth - camera_error <= measured <= warmth + camera_error {
      found = Period { newest: found?.newest else age, oldest: age }
    }

    warmth = a_second_later(material, warmth)
  }

  found
}
