// What each square of the chart really holds, and which squares can be worked out from the house.
import ../heat/marks { Mark }
import ../rules/case { Case }
import ../rules/evening { Evening, Touch }
import ../rules/evidence { reading_of }
import ../rules/household { Resident }
import ../rules/things { Thing }
import ./chart { Column, Square }
import ./clues { clues_on }

// A dated print, and everyone who could have left it. It doesn't say who did.
data Exhibit { thing: Thing, column: Column, suspects: List<Resident> }

// These are as she has them once everything is read and every quirk is logged.
fn exhibits_of(evening: Evening, marks: [Mark]) -> List<Exhibit> {
  dial = reading_of(evening, :dial, evening.quirks).period else panic("a case's dial has a date")
  Thing.all.filter_map(thing => {
    reading = reading_of(evening, thing, evening.quirks)
    if thing == :door_handle or reading.print != :human { return none }
    date = try reading.period
    column: Column = if date.newest > dial.oldest {
      :before
    } else if date.oldest < dial.newest {
      :after
    } else {
      :bang
    }

    clues = clues_on(thing, evening, marks, true)
    is_an_alibi = column == :bang and thing != :dial
    suspects = Resident.all.filter(
      it => clues.fit(it) and (not is_an_alibi or evening.alibi_of(it).fits(thing))
    )
    Exhibit { thing, column, suspects }
  })
}

// Whether this gives each print, in order, to a different resident who could have left it.
spec fn is_way(owners: [Resident], exhibits: [Exhibit]) -> Bool {
  owners.size == exhibits.size and every i in 0..owners.size {
    exhibits[i].suspects.has(owners[i]) and every j in 0..i { owners[j] != owners[i] }
  }
}

fn ways_to_give(exhibits: [Exhibit]) -> List<List<Resident>> {
  claim every way in result { is_way(way, exhibits) }
  claim every owners: List<Resident> {
    if is_way(owners, exhibits) { result.has(owners) }
  }

  if exhibits.is_empty() { return [[]] }
  last = exhibits.size - 1
  shorter = ways_to_give(exhibits[..last])
  ways = extended(shorter, exhibits[last].suspects)
  prove every owners: List<Resident> {
    if is_way(owners, exhibits) { ways.has(owners) }
  } by {
    // Without its last print, a way is one of the shorter ones.
    if is_way(owners, exhibits) { prove is_way(owners[..last], exhibits[..last]) }
  }

  ways
}

// Each way, with one more print given to each of its suspects who has none yet.
fn extended(ways: [List<Resident>], suspects: [Resident]) -> List<List<Resident>> {
  claim every longer in result {
    any way in ways {
      any suspect in suspects { not way.has(suspect) and longer == way + [suspect] }
    }
  }

  claim every way in ways {
    every suspect in suspects { way.has(suspect) or result.has(way + [suspect]) }
  }

  ways.flat_map(way => suspects.filter(it => not way.has(it)).map(it => way + [it]))
}

// Whether a column's prints leave no doubt that this resident let go of this thing.
fn is_forced(resident: Resident, thing: Thing, exhibits: [Exhibit]) -> Bool {
  claim result
    == (exhibits.find_where(it => it.thing == thing) is some(index)
      and (any owners: List<Resident> { is_way(owners, exhibits) })
      and every owners: List<Resident> {
        if is_way(owners, exhibits) { owners[index] == resident }
      })

  index = exhibits.find_where(it => it.thing == thing) else return false
  ways = ways_to_give(exhibits)
  not ways.is_empty() and ways.all(way => way[index] == resident)
}

// The touch that really belongs in a square.
pub data Answer { square: Square, touch: Touch, is_settled: Bool }

pub fn answers_of(case: Case, marks: [Mark]) -> List<Answer> {
  // Each answer is something that its resident really let go of. It counts only if there's no way
  // to read its column that gives the thing to anyone else.
  claim every answer in result {
    spec prints = exhibits_of(case.evening, marks).filter(it => it.column == answer.square.column)
    case.evening.touches.has(answer.touch)
      and answer.touch.who == :person(answer.square.resident)
      and answer.is_settled == is_forced(answer.square.resident, answer.touch.thing, prints)
  }

  exhibits = exhibits_of(case.evening, marks)
  case.evening.touches.filter_map(touch => {
    :person(resident) = touch.who else return none
    if touch.thing == :door_handle { return none }
    column: Column = if touch.age > case.bang {
      :before
    } else if touch.age < case.bang {
      :after
    } else {
      :bang
    }

    is_settled = is_forced(resident, touch.thing, exhibits.filter(it => it.column == column))
    Answer { square: Square { resident, column }, touch, is_settled }
  })
}
