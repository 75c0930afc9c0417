// What the player has logged in one case, and how well she did.
import json { Json }
import ../heat/marks { Mark }
import ../house/tracks { Footstep }
import ../rules/case { Case, the_readings_name_the_culprit }
import ../rules/evidence { Reading, is_borne_out, reading_of }
import ../rules/household { Resident }
import ../rules/sources { Quirk }
import ../rules/things { Thing }
import ./chart { Chart, Square }
import ./clues { Clues, clues_on, readable_step }
import ./settling { Answer }

pub type Notebook {
  things: Set<Thing> = Set(),
  // These are the things whose footprints she has read.
  footprints: Set<Thing> = Set(),
  quirks: Set<Quirk> = Set(),
  believed: Set<Resident> = Set(),
  pub readonly chart: Chart = Chart(),
  pub readonly accused: Resident? = none,
}

pub Notebook is Json

pub fn Notebook.new() -> Notebook { Notebook {} }

pub type Entry =
  | thing(Thing)
  | footprint(Thing)
  | quirk(Quirk)
  | belief(Resident, Bool)
  | placing(Square, Thing?)
  | accusation(Resident)

pub fn Notebook.write(edit self, entry: Entry) {
  // An accusation is final, and nothing can be added once the answer is out.
  claim if old @accused is not none { identical(self, old self) }
  claim if old @accused is none and entry is :accusation(resident) { @accused == resident }
  claim if entry is not :accusation(_) { @accused == old @accused }

  // Until then, she has logged just what she had before, and this entry.
  claim if old @accused is none {
    (every thing: Thing {
      @things.has(thing) == (old @things.has(thing) or entry == :thing(thing))
        and @footprints.has(thing) == (old @footprints.has(thing) or entry == :footprint(thing))
    })
      and (every quirk: Quirk {
        @quirks.has(quirk) == (old @quirks.has(quirk) or entry == :quirk(quirk))
      })
  }

  // The chart takes any thing that she has read, right or wrong, and nothing else changes it.
  claim if old @accused is none
      and entry is :placing(square, thing)
      and (if thing is some(placed) { @things.has(placed) }) {
    @chart.thing_in(square) == thing and every other: Square {
      spec held = old @chart.thing_in(other)
      other == square or @chart.thing_in(other) == if held == thing { none } else { held }
    }
  } else {
    identical(@chart, old @chart)
  }

  if @accused is not none { return }
  match entry {
    :thing(thing) => @things.add(thing)
    :footprint(thing) => @footprints.add(thing)
    :quirk(quirk) => @quirks.add(quirk)
    :belief(resident, true) => @believed.add(resident)
    :belief(resident, false) => @believed.swap_remove(resident)
    :placing(_, some(thing)) if not @has_read(thing) => {}
    :placing(square, thing) => @chart.put(square, thing)
    :accusation(resident) => @accused = resident
  }
}

// A belief that she has taken back leaves a notebook with nothing in it.
pub fn Notebook.is_begun(self) -> Bool {
  claim result
    == ((any thing: Thing { @things.has(thing) or @footprints.has(thing) })
      or (any quirk: Quirk { @quirks.has(quirk) })
      or (any resident: Resident { @believed.has(resident) or @accused == resident }))

  @accused is not none or @things.size + @footprints.size + @quirks.size + @believed.size > 0
}

pub fn Notebook.has_read(self, thing: Thing) -> Bool { @things.has(thing) }

pub fn Notebook.clues(self, thing: Thing, case: Case, marks: [Mark]) -> Clues {
  clues_on(thing, case.evening, marks, @footprints.has(thing))
}

// Reading a thing puts a ring on its footprint, unless that has faded.
pub fn Notebook.ringed(self, case: Case, marks: [Mark]) -> List<(Thing, Footstep)> {
  Thing.all
    .filter(thing => @has_read(thing))
    .filter_map(thing => (thing, try readable_step(thing, case.evening, marks)))
}

pub fn Notebook.believes(self, resident: Resident) -> Bool { @believed.has(resident) }

pub fn Notebook.logged(self, case: Case) -> List<Quirk> {
  case.evening.quirks.filter(quirk => @quirks.has(quirk))
}

pub fn Notebook.unlogged(self, case: Case) -> List<Quirk> {
  case.evening.quirks.filter(quirk => not @quirks.has(quirk))
}

// The page takes its readings with what the notebook has logged, so this is the case's own lemma as
// the player meets it.
pub proof fn a_full_notebook_names_the_culprit(notebook: Notebook, case: Case, resident: Resident) {
  require every quirk in case.evening.quirks { notebook.quirks.has(quirk) }

  spec alibi = case.evening.alibi_of(resident)
  claim is_borne_out(alibi, case.evening, notebook.logged(case)) == (resident != case.culprit)

  filter_all(case.evening.quirks, quirk => notebook.quirks.has(quirk))
  the_readings_name_the_culprit(case, resident)
}

// The dial comes first, and then the rest in the order that they seem to have been let go.
pub fn Notebook.readings(self, case: Case) -> List<Reading> {
  claim never uses Clock

  Thing.all
    .filter(thing => @has_read(thing))
    .map(thing => reading_of(case.evening, thing, @logged(case)))
    .sorted_by(it => (it.thing != :dial, -(it.period?.middle() else 0)))
}

pub table Grade | label: Str {
  right         | "right"
  missed        | "missed"
  not_counted   | "not counted"
}

// A square as the verdict shows it. `hers` is what she put there, if that isn't the true thing.
pub data Graded { answer: Answer, hers: Thing?, grade: Grade }

pub fn Notebook.graded(self, answers: [Answer]) -> List<Graded> {
  // Nothing is given away until she has accused someone.
  claim result.size == if @accused is none { 0 } else { answers.size }
  claim every i, square in result {
    spec is_right = @chart.thing_in(answers[i].square) == answers[i].touch.thing
    square.answer == answers[i]
      and (square.grade == :not_counted) == not answers[i].is_settled
      and (square.grade == :right) == (answers[i].is_settled and is_right)
  }

  if @accused is none { return [] }
  answers.map(answer => {
    held = @chart.thing_in(answer.square)
    is_right = held == answer.touch.thing
    Graded {
      answer,
      hers: if is_right { none } else { held },
      grade: if not answer.is_settled { :not_counted } else if is_right { :right } else { :missed },
    }
  })
}

// Each of these earns a star.
pub table Merit | label: Str {
  culprit       | "Named the culprit"
  alibis        | "Dated the dial and all three true alibis"
  quirks        | "Logged every quirk"
  retraced      | "Retraced the evening"
}

pub fn Notebook.has_earned(self, merit: Merit, case: Case, answers: [Answer]) -> Bool {
  // The fourth star is for the settled squares alone, whoever she accuses.
  claim if merit == :retraced {
    result
      == (@accused is not none and every answer in answers {
        not answer.is_settled or @chart.thing_in(answer.square) == answer.touch.thing
      })
  }

  match merit {
    :culprit => @accused == case.culprit
    :alibis => @has_read(:dial)
      and Resident.all.filter_map(it => case.proof_of_alibi(it)).all(it => @has_dated(it, case))
    :quirks => @unlogged(case).is_empty()
    :retraced => @accused is not none and @graded(answers).all(it => it.grade != :missed)
  }
}

// The list shows an unfinished case's stars, so none of them may depend on what's in its chart.
pub proof fn no_star_gives_a_square_away(
  notebook: Notebook,
  chart: Chart,
  merit: Merit,
  case: Case,
  answers: [Answer],
) {
  require notebook.accused is none
  claim Notebook { ..notebook, chart }.has_earned(merit, case, answers)
    == notebook.has_earned(merit, case, answers)
}

fn Notebook.has_dated(self, thing: Thing, case: Case) -> Bool {
  @has_read(thing) and not reading_of(case.evening, thing, @logged(case)).is_skewed()
}
