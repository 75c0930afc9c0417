// Makes up the cases. This only proposes evenings, and `Case.of` decides whether one is fair.
import random { Rng }
import ./case { Case, clear_gap }
import ./cooling { Age }
import ./evening { Alibi, Evening, Touch }
import ./evidence { is_borne_out, reading_of }
import ./household { Resident }
import ./sources { Quirk }
import ./things { Thing }

pub const last_case = 999
pub type CaseNumber = Int where 1 <= it <= last_case

// The first five cases each bring in one of these, and later ones go round the last four again.
pub table Twist | title: Str                | is_vague: Bool | quirk_count: Size {
  plain         | "A First Offense"         | false          | 3
  framed        | "Something in the Walls"  | false          | 4
  vague         | "Nobody Is Very Specific" | true           | 4
  catty         | "The Cat Saw Everything"  | true           | 5
  reversed      | "Too Good to Be True"     | true           | 6
}

pub fn twist_of(number: CaseNumber) -> Twist {
  if number == 1 { :plain } else { Twist.all[1 + (number - 2) % 4] }
}

// A later case's title would give its twist away.
pub fn title_of(number: CaseNumber) -> Str {
  if number <= Twist.all.size { twist_of(number).title } else { "Another Warm Evening" }
}

// Nobody's touches are closer together than this, which leaves time to cross the house.
const time_between = 50

// The last one out shuts the front door this long ago.
const door_shut = 15

// With this seed, everyone is guilty at least once in the first five cases.
const seed = 9

// The same number always gives the same case, since notes are saved by number. numbering.tests
// fails if that stops being so.
pub fn invent_case(number: CaseNumber) -> Case {
  var rng = random.stream(seed, number)
  twist = twist_of(number)
  loop {
    case = Case.of(propose(edit rng, twist)) else continue
    if has_twist(case, twist) { return case }
  }
}

fn has_twist(case: Case, twist: Twist) -> Bool {
  match twist {
    :plain => case.evening.touches.all(it => not reading_of(case.evening, it.thing, []).is_skewed())
    :framed => frames_someone(case)
    :vague => true
    :catty => case.evening.touches_by(:cat).any(nap => {
      nap.age == case.bang and case.evening.alibi_of(case.culprit).fits(nap.thing)
    })
    :reversed => seems_innocent(case, case.culprit) and frames_someone(case)
  }
}

// How things look to a player who hasn't logged any quirks.
fn seems_innocent(case: Case, resident: Resident) -> Bool {
  is_borne_out(case.evening.alibi_of(resident), case.evening, [])
}

// Whether a quirk throws a true alibi off by enough to see on the timeline.
fn frames_someone(case: Case) -> Bool {
  dial = reading_of(case.evening, :dial, [])
  Resident.all.any(resident => {
    thing = case.proof_of_alibi(resident) else return false
    gap = reading_of(case.evening, thing, []).gap_to(dial) else return false
    gap >= clear_gap and not seems_innocent(case, resident)
  })
}

fn propose(edit rng: Rng, twist: Twist) -> Evening {
  bang = rng.between(170, 380)
  culprit = Resident.all[rng.below(Resident.all.size)]
  naps = rng.sample(Thing.all.filter(it => it.is_seat()), 2)
  var unused = Thing.all.filter(it => it.pastime != :passing and not naps.has(it))
  rng.shuffle(edit unused)

  var touches: List<Touch> = [
    Touch { who: :cat, thing: naps[0], age: bang },
    Touch { who: :cat, thing: naps[1], age: after(edit rng, bang) },
  ]

  var alibis = [Alibi.at(:dial); 4]
  for i, resident in Resident.all {
    (first, last) = (unused[3 * i], unused[3 * i + 1])
    middle = if resident == culprit { Thing.dial } else { unused[3 * i + 2] }
    touches.push(Touch { who: :person(resident), thing: first, age: before(edit rng, bang) })
    touches.push(Touch { who: :person(resident), thing: middle, age: bang })
    touches.push(Touch { who: :person(resident), thing: last, age: after(edit rng, bang) })

    // The best lie is something that they really did, at another time.
    claimed = if resident != culprit { middle } else if rng.chance(0.5) { first } else { last }
    alibis[i] = alibi_for(edit rng, claimed, twist)
  }

  touches.push(shutting_the_door(touches))
  Evening { touches, alibis, quirks: pick_quirks(edit rng, twist.quirk_count) }
}

fn before(edit rng: Rng, bang: Age) -> Age { bang + rng.between(time_between, 180) }

fn after(edit rng: Rng, bang: Age) -> Age {
  rng.between(max(door_shut + time_between, bang - 180), bang - time_between)
}

fn alibi_for(edit rng: Rng, thing: Thing, twist: Twist) -> Alibi {
  if not twist.is_vague { return :at(thing) }
  if rng.chance(0.5) { :in_room(thing.room) } else { :busy(thing.pastime) }
}

fn shutting_the_door(touches: [Touch]) -> Touch {
  slowest =
    touches.filter(it => it.who != :cat).min_by(it => it.age) else panic("people touched things")
  Touch { who: slowest.who, thing: :door_handle, age: door_shut }
}

// The hall pipe is always hot, so that there's something to find from the doormat.
fn pick_quirks(edit rng: Rng, count: Size) -> List<Quirk> {
  var quirks: List<Quirk> = [:hall_pipe]
  quirks.append(rng.sample(Quirk.all.filter(it => it != :hall_pipe), count - 1))
  quirks
}
