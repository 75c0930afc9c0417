// All that's saved, and what can be rescued from it when it's damaged.
import json { Json }
import ../rules/invent { CaseNumber }
import ./notebook { Notebook }

pub data Progress { open: CaseNumber = 1, notebooks: Map<Int, Notebook> = Map() }
Progress is Json

// `lost` has the cases that start afresh, in order. Other notes may be lost too, if there's no
// telling which case they're on, or if that case has notes already.
pub data Salvage {
  progress: Progress = Progress {},
  lost: List<Int> = [],
  has_lost_others: Bool = false,
}

// Returns none if the text is sound.
pub fn salvage(text: Str) -> Salvage? {
  if json.try_decode<Progress>(text) is not none { return none }
  Salvage {}
}
