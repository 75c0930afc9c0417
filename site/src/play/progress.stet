// All that's saved.
import json { Json, RawJson }
import ../rules/invent { CaseNumber, last_case }
import ./notebook { Notebook }

pub data Progress { open: CaseNumber = 1, notebooks: Map<Int, Notebook> = Map() }
Progress is Json

// In a damaged text, its fields are read one at a time, so that neither can spoil the other.
pub data OpenAlone is Json { open: CaseNumber }
pub data NotebooksAlone is Json { notebooks: List<RawJson> = [] }

pub fn Progress.open_case(edit self, number: CaseNumber) {
  // Going to a case changes none of her notes, and begins none.
  claim @open == number and identical(@notebooks, old @notebooks)

  @open = number
}

// The cases that have a row in her list.
pub fn Progress.begun(self) -> List<CaseNumber> {
  claim every number: CaseNumber {
    result.has(number) == (@notebooks.get(number) is some(notebook) and notebook.is_begun())
  }

  claim every i in 1..result.size { result[i - 1] < result[i] }

  var numbers = List<CaseNumber>()
  for number in 1..=last_case {
    invariant every earlier: CaseNumber {
      numbers.has(earlier)
        == (earlier < number and @notebooks.get(earlier) is some(notes) and notes.is_begun())
    }

    if @notebooks.get(number) is some(notebook) and notebook.is_begun() { numbers.push(number) }
  }

  numbers
}
