// The verdict's chart, which has the true things, and how she did on each.
import icons { Icon }
import ../play/notebook { Graded }
import ../play/words { name_of }
import ../state/game
import ../state/replay
import ./squares { Squares }

pub view Retraced() {
  <section aria-labelledby="retraced">
    <h2 id="retraced">
      "Who let go of what"
      <small>"{game.graded.count(it => it.grade == :right)} of {game.settled_count} right"</small>
    </h2>
    <p>"Choose a square to see that moment in the replay."</p>
    <Squares label="The true chart">
      view content(square) {
        if game.graded.first_where(it => it.answer.square == square) is some(graded) {
          <TrueSquare graded={graded}/>
        }
      }
    </Squares>
  </section>
}

view TrueSquare(graded: Graded) {
  touch = graded.answer.touch

  <button
    class="true-square plain {graded.grade.name}"
    on.click={
      replay.seek(touch.age)
      Window.scroll_into_view("replay")
    }
  >
    <span class="sr-only">"{name_of(graded.answer.square)}: "</span>
    <b>{touch.thing.label}</b>
    if graded.hers is some(thing) { <small class="hers">" you put the {thing.label}"</small> }
    <small class="grade">
      if graded.grade == :right { <Icon name={icons.check}/> }
      if graded.grade == :missed { <Icon name={icons.x}/> }
      " {graded.grade.label}"
    </small>
  </button>
}
