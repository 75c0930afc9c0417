import ./state/walk
import ./views/investigation { Investigation }

view Page() {
  <main class="page dark" on.keydown={walk.press(event)} on.keyup={walk.release(event)}>
    <header>
      <h1>"The House in " <span>"Heat"</span></h1>
    </header>
    <Investigation/>
  </main>
}
