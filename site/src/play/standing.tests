import ../rules/evidence { Reading }
import ../rules/invent { invent_case, last_case }
import ../rules/things { Thing }
import ./chart { Square }
import ./notebook { Entry }
import ./samples { notebook_of, reading_everything }

fn standing_after(case: Case, entries: [Entry]) -> Standing {
  standing_in(case, notebook_of(entries))
}

fn closed(stars: Size, right: Size, settled: Size) -> Standing {
  Standing { stars, score: Score { right, settled } }
}

// She reads every thing, and puts the right one in each settled square.
fn retracing(case: Case) -> List<Entry> {
  settled = answers_of(case, Heat.of(case).marks).filter(it => it.is_settled)
  reading_everything() + settled.map(it => Entry.placing(it.square, it.touch.thing))
}

test "case 1 has two stars for a right chart and the wrong name, or the other way round" {
  case = invent_case(1)
  expect standing_after(case, retracing(case) + [:accusation(:pip)]) == closed(2, 10, 10)

  swap: List<Entry> = [
    :placing(Square { resident: :dad, column: :before }, :towel),
    :placing(Square { resident: :juno, column: :before }, :toy_chest),
  ]

  expect standing_after(case, retracing(case) + swap + [:accusation(:dad)]) == closed(2, 8, 10)
}

test "with all of case 5 done, she has two stars and no score, until the accusation gives the rest" {
  case = invent_case(5)
  done = retracing(case) + case.evening.quirks.map(it => Entry.quirk(it))
  expect standing_after(case, done) == Standing { stars: 2, score: none }
  expect standing_after(case, done + [:accusation(:dad)]) == closed(4, 12, 12)
}

test "accusing Dad and nothing else earns one star in 231 cases, and none in 768" {
  set_time_limit(5m)
  all = List.filled_by(last_case, i => standing_after(invent_case(i + 1), [:accusation(:dad)]))
  expect all.count(it => it.stars == 1) == 231 and all.count(it => it.stars == 0) == 768
  expect all[49 - 1] == closed(1, 0, 5)

  // Case 999 is Dad's doing, and case 998 isn't.
  expect all[999 - 1] == closed(1, 0, 10) and all[998 - 1].stars == 0
}

// Whether the timeline has the dial, and three more people's prints from just then that aren't
// skewed.
fn shows_three_alibis(readings: [Reading]) -> Bool {
  dial = readings.first_where(it => it.thing == :dial) else return false
  others = readings.filter(it => it.thing != :dial and it.print == :human)
  others.count(it => not it.is_skewed() and it.gap_to(dial) == 0) == 3
}

test "in every case, the alibis' star says no more before the accusation than her timeline does" {
  set_time_limit(5m)
  for number in 1..=last_case {
    case = invent_case(number)
    for logged in [[], case.evening.quirks] {
      for unread in Thing.all {
        read = reading_everything().filter(it => it != :thing(unread))
        notebook = notebook_of(read + logged.map(it => Entry.quirk(it)))
        expect notebook.has_earned(:alibis, case, []) == shows_three_alibis(notebook.readings(case))
      }
    }
  }
}
