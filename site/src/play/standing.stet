// How she's doing in a case, as the list of her cases shows it.
import ../heat/heat { Heat }
import ../rules/case { Case }
import ./notebook { Merit, Notebook }
import ./settling { answers_of }

// How many of the squares that count hold the right thing.
pub data Score { right: Size, settled: Size }

// Only a closed case has a score. Any sooner, it would tell her whether a square is right.
pub data Standing { stars: Size, score: Score? }

pub fn standing_in(case: Case, notebook: Notebook) -> Standing {
  // The stars and the squares that are right are those that the verdict marks.
  spec truth = answers_of(case, Heat.of(case).marks)
  claim result.stars == Merit.all.count(merit => notebook.has_earned(merit, case, truth))
  claim (result.score is none) == (notebook.accused is none)
  claim if result.score is some(score) {
    score.right == notebook.graded(truth).count(it => it.grade == :right)
      and score.settled == truth.count(it => it.is_settled)
  }

  // The answers are slow to work out, and earn no star until she has accused someone.
  is_closed = notebook.accused is not none
  answers = if is_closed { answers_of(case, Heat.of(case).marks) } else { [] }
  stars = Merit.all.count(merit => notebook.has_earned(merit, case, answers))
  if not is_closed { return Standing { stars, score: none } }
  right = notebook.graded(answers).count(it => it.grade == :right)
  Standing { stars, score: Score { right, settled: answers.count(it => it.is_settled) } }
}
