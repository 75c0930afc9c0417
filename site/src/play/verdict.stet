// What was really going on behind each alibi, for once the case is closed.
import ../rules/case { Case }
import ../rules/household { Resident }
import ./words { clock }

pub fn truth_about(resident: Resident, case: Case) -> Text {
  if case.proof_of_alibi(resident) is some(thing) {
    return "Let go of the {thing.label} at the bang, {clock(case.bang)} ago."
  }

  alibi = case.evening.alibi_of(resident)
  excuse = case.evening.touches_by(:person(resident)).first_where(it => alibi.fits(it.thing))
    else return "Was at the thermostat."
  offset = excuse.age - case.bang
  when = "{clock(offset.abs())} {if offset > 0 { "before" } else { "after" }}"
  "Was at the thermostat, and let go of the {excuse.thing.label} {when} the bang."
}
