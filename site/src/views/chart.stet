// The chart in the notebook, and the dialog that fills in a square. Neither looks at the answers.
import icons { Icon }
import widgets/dialog
import ../play/chart { Square }
import ../play/words { activity, name_of, pair_in_words }
import ../rules/things { Thing }
import ../state/game
import ./squares { Squares }
import ./timeline { Row }

pub view Chart() {
  var open: Square? = none

  <section aria-labelledby="chart">
    <h2 id="chart">"Who let go of what" <small>"optional"</small></h2>
    <p class="workable">"{game.settled_count} of the 12 squares can be worked out."</p>
    <Squares label="Your chart">
      view content(square) {
        thing = game.notebook.chart.thing_in(square)

        <button
          class="square plain"
          class.is-empty={thing is none}
          aria-label="{name_of(square)}: {thing?.label else "empty"}"
          aria-haspopup="dialog"
          on.click={@open = square}
        >
          if thing is some(placed) { {placed.label} } else { <Icon name={icons.plus}/> }
        </button>
      }
    </Squares>
    if @open is some(square) { <Chooser square={square} on.close={@open = none}/> }
  </section>
}

view Chooser(square: Square, on.close) {
  fn choose(thing: Thing?) {
    game.write(:placing(square, thing))
    on.close()
  }

  resident = square.resident
  chart = game.notebook.chart

  <dialog.Dialog class="chooser" aria-labelledby="chooser" on.close={on.close()}>
    <h3 id="chooser">"What did {resident.label} let go of {square.column.phrase}?"</h3>
    <p>
      "{resident.label} is {pair_in_words(resident)}, and says: “At the bang I was {activity(game.case.evening.alibi_of(resident))}.”"
    </p>
    if game.readings.is_empty() {
      <p class="nothing-yet">"Read a thing, and it can go here."</p>
    }
    <ul class="bare-list">
      for reading in game.readings key reading.thing {
        home = chart.square_of(reading.thing)

        <li>
          <button
            class="choice plain"
            aria-current={home == square}
            autofocus={home == square}
            on.click={choose(reading.thing)}
          >
            <Row reading={reading}/>
            if home is some(other) { <small class="home">"Now in {name_of(other)}"</small> }
          </button>
        </li>
      }
    </ul>
    <footer>
      if chart.thing_in(square) is not none {
        <button on.click={choose(none)}>"Empty this square"</button>
      }
      <button class="ghost" on.click={on.close()}>"Cancel"</button>
    </footer>
  </dialog.Dialog>
}
