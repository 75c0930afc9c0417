// A Case is an evening that makes a fair puzzle. The page can only play a Case, and the only way to
// get one is from `Case.of`, so no unfair evening is ever used.
import ./cooling { Age, cooled }
import ./evening { Evening, Touch }
import ./evidence { a_sure_reading_has_the_true_age, is_borne_out, reading_of }
import ./household { Resident }
import ./things { Thing }

// The lie has to miss the bang by this many seconds, so that nobody has to squint at the timeline.
pub const clear_gap = 30

// `bang` is when the dial was turned.
pub type Case {
  pub readonly evening: Evening,
  pub readonly culprit: Resident,
  pub readonly bang: Age,
}
  // A thing has at most one print, so its reading tells its whole story.
  claim every i, touch in @evening.touches {
    every j, other in @evening.touches { i == j or touch.thing != other.thing }
  }
  // Nobody can vouch for anybody else, since the residents are in different rooms at the bang.
  claim every i, touch in @evening.touches {
    every j, other in @evening.touches {
      if i != j and touch.who is :person(_) and other.who is :person(_) {
        touch.age != @bang or other.age != @bang or touch.thing.room != other.thing.room
      }
    }
  }
  // Exactly one resident changed the setting.
  claim @evening.touches.count(touch => touch.thing == :dial) == 1
  claim @evening.touch_on(:dial) == some(Touch { who: :person(@culprit), thing: :dial, age: @bang })
  // The deciding traces are still visible: the dial's, each true alibi's, and those that expose the
  // lie.
  claim Touch { who: :person(@culprit), thing: :dial, age: @bang }.is_visible()
  claim every resident: Resident {
    resident == @culprit or has_true_alibi(@evening, resident, @bang)
  }
  claim has_exposed_lie(@evening, @culprit)

// Whether the resident let go of this thing at the bang, as they say, and it still shows.
fn is_proof_of_alibi(evening: Evening, resident: Resident, bang: Age, thing: Thing) -> Bool {
  touch = evening.touch_on(thing) else return false
  touch.who == :person(resident)
    and touch.age == bang
    and touch.is_visible()
    and evening.alibi_of(resident).fits(thing)
}

fn has_true_alibi(evening: Evening, resident: Resident, bang: Age) -> Bool {
  Thing.all.any(thing => is_proof_of_alibi(evening, resident, bang, thing))
}

// Whether this thing is plainly no help to the alibi. A faded print could be from any time, so it
// isn't plain.
fn is_no_help(evening: Evening, liar: Resident, thing: Thing) -> Bool {
  touch = evening.touch_on(thing) else return true
  if not evening.alibi_of(liar).fits(thing) { return true }
  if touch.who == :cat { return touch.is_visible() }
  dial = reading_of(evening, :dial, evening.quirks)
  reading_of(evening, thing, evening.quirks).gap_to(dial) is some(gap) and gap >= clear_gap
}

fn has_exposed_lie(evening: Evening, liar: Resident) -> Bool {
  Thing.all.all(thing => is_no_help(evening, liar, thing))
}

// Whether these are on one thing, or put two residents in one room at the bang.
fn do_clash(a: Touch, b: Touch, bang: Age) -> Bool {
  if a.thing == b.thing { return true }
  a.age == bang
    and b.age == bang
    and a.who != :cat
    and b.who != :cat
    and a.thing.room == b.thing.room
}

fn has_clash(touches: [Touch], bang: Age) -> Bool {
  claim result or every i, a in touches {
    every j, b in touches { i == j or not do_clash(a, b, bang) }
  }

  for i, a in touches {
    for j, b in touches {
      if i != j and do_clash(a, b, bang) { return true }
    }
  }

  false
}

// Returns none if the evening wouldn't be fair.
pub fn Case.of(take evening: Evening) -> Case? {
  if evening.touches.count(touch => touch.thing == :dial) != 1 { return none }
  turn = try evening.touch_on(:dial)
  :person(culprit) = turn.who else return none
  is_fair = turn.is_visible()
    and not has_clash(evening.touches, turn.age)
    and Resident.all.all(it => it == culprit or has_true_alibi(evening, it, turn.age))
    and has_exposed_lie(evening, culprit)
  if not is_fair { return none }
  Case { evening, culprit, bang: turn.age }
}

// The thing that shows where an innocent resident was at the bang. The culprit has none.
pub fn Case.proof_of_alibi(self, resident: Resident) -> Thing? {
  Thing.all.first_where(thing => is_proof_of_alibi(@evening, resident, @bang, thing))
}

// The claims on Case call the very checks that `Case.of` makes, so a slip in one of those would
// leave them true. The next three lemmas say the same from the record, with the numbers written
// out.

pub proof fn a_true_alibi_left_a_print_at_the_bang(case: Case, resident: Resident) {
  require resident != case.culprit
  claim any touch in case.evening.touches {
    touch.who == :person(resident)
      and touch.age == case.bang
      and case.evening.alibi_of(resident).fits(touch.thing)
      and cooled(touch.thing.material, touch.age) >= 1000
  }
}

pub proof fn the_lie_misses_the_bang(case: Case) {
  claim every touch in case.evening.touches {
    if case.evening.alibi_of(case.culprit).fits(touch.thing) {
      cooled(touch.thing.material, touch.age) >= 1000
        and (touch.who == :cat or touch.age <= case.bang - 30 or touch.age >= case.bang + 30)
    }
  } by {
    // Nothing is touched twice, so this is the print that `Case.of` checked.
    prove case.evening.touch_on(touch.thing) == some(touch)
    prove is_no_help(case.evening, case.culprit, touch.thing)
    a_sure_reading_has_the_true_age(case.evening, :dial, case.evening.quirks)

    // Each date holds its true time, so the times are at least as far apart as the dates.
    a_sure_reading_has_the_true_age(case.evening, touch.thing, case.evening.quirks)
  }
}

// A date is a stretch of time, so this asks more than that the true times are far apart.
pub proof fn the_lie_misses_the_bang_on_the_timeline(case: Case, thing: Thing) {
  spec evening = case.evening
  spec reading = reading_of(evening, thing, evening.quirks)
  claim if reading.print == :human and evening.alibi_of(case.culprit).fits(thing) {
    reading.period is some(lie)
      and reading_of(evening, :dial, evening.quirks).period is some(dial)
      and (lie.oldest <= dial.newest - 30 or lie.newest >= dial.oldest + 30)
  }
}

// With every quirk logged, the readings alone clear the three who are innocent, and never the
// culprit.
pub proof fn the_readings_name_the_culprit(case: Case, resident: Resident) {
  spec evening = case.evening
  spec alibi = evening.alibi_of(resident)
  claim is_borne_out(alibi, evening, evening.quirks) == (resident != case.culprit)

  // The dial's period and a true alibi's both hold the bang, so they overlap.
  if case.proof_of_alibi(resident) is some(thing) {
    a_sure_reading_has_the_true_age(evening, :dial, evening.quirks)
    a_sure_reading_has_the_true_age(evening, thing, evening.quirks)
    dial = reading_of(evening, :dial, evening.quirks)
    prove reading_of(evening, thing, evening.quirks).bears_out(alibi, dial)
  }
}
