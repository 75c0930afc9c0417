// The chart of who let go of what, as the player has filled it in.
import json { Json }
import ../rules/household { Resident }
import ../rules/things { Thing }

pub table Column | label: Str    | phrase: Str {
  before         | "Before"      | "before the bang"
  bang           | "At the bang" | "at the bang"
  after          | "After"       | "after the bang"
}

pub data Square is Json { resident: Resident, column: Column }

pub type Chart { squares: Map<Square, Thing> = Map() }
  // A thing is in one square at most.
  // allow(slow-guard): there are only twelve squares.
  claim every square, thing in @squares {
    every other, other_thing in @squares { square == other or thing != other_thing }
  }

pub Chart is Json

pub fn Chart.new() -> Chart { Chart {} }

pub fn Chart.thing_in(self, square: Square) -> Thing? { @squares.get(square) }

pub fn Chart.square_of(self, thing: Thing) -> Square? {
  @squares.keys().first_where(square => @thing_in(square) == thing)
}

// With no thing, this empties the square.
pub fn Chart.put(edit self, square: Square, thing: Thing?) {
  // No other square changes, except the one that the thing has come from.
  claim @thing_in(square) == thing
  claim every other: Square {
    other == square
      or @thing_in(other) == if old @thing_in(other) == thing { none } else { old @thing_in(other) }
  }

  @squares.retain((other, held) => other != square and held != thing)
  if thing is some(placed) { @squares[square] = placed }
}
