// The chart of who let go of what, as the player has filled it in.
import json { Json }
import ../rules/household { Resident }

pub table Column | label: Str    | phrase: Str {
  before         | "Before"      | "before the bang"
  bang           | "At the bang" | "at the bang"
  after          | "After"       | "after the bang"
}

pub data Square is Json { resident: Resident, column: Column }
