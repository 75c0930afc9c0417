// The button that explains the game, and its dialog.
import icons { Icon }
import widgets/dialog
import widgets/shortcuts { KeyCaps }
import ./curves { Curves }

pub view Help() {
  var is_open = false

  <button class="ghost" on.click={@is_open = true}>
    <Icon name={icons.circle_question_mark}/>
    "How to play"
  </button>
  if @is_open {
    <dialog.Dialog class="help" aria-label="How to play" on.close={@is_open = false}>
      // With the focus on the button, a short window would open on the end of the text.
      <h2 tabindex="-1" autofocus>"How to play"</h2>
      <Steps/>
      <Retracing/>
      <YourCases/>
      <div class="reference">
        <Curves reading={none}/>
        <Keys/>
      </div>
      <button class="primary" on.click={@is_open = false}>"Back to the house"</button>
    </dialog.Dialog>
  }
}

view Steps() {
  <ol>
    <li>
      <b>"Date the bang."</b>
      " Turning the thermostat made the boiler bang, and everyone let go of what they were touching. Click the dial's ring to learn when."
    </li>
    <li>
      <b>"Check the alibis."</b>
      " Three are true, so each has a print from that same moment. Go by the dates and not the glow, since metal cools much faster than a cushion. The cat is nobody's alibi."
    </li>
    <li>
      <b>"Log the quirks."</b>
      " A hidden pipe makes a print look newer, and a draft makes it look older. Click the hot or cold patch, and your dates are corrected."
    </li>
    <li>
      <b>"Accuse someone."</b>
      " You get one try. There's no hurry, because nothing cools while you look."
    </li>
  </ol>
}

view Retracing() {
  <h3>"For a fourth star, retrace the evening"</h3>
  <ul>
    <li>
      <b>"Read the size."</b>
      " A person's print of 1° or more is small or large. The dial, the front door handle and the taps are gripped, and give no size."
    </li>
    <li>
      <b>"Read the footprint."</b>
      " Reading such a print puts a ring on its owner's first step away, unless that has faded below 1°. It shows slippers, which leave one broad sole, or socks, which show the toes. If it's out of sight, the thing's card takes you to it. The hall is too trodden to read. Each statement gives the resident's size and footwear, and quirks change neither clue."
    </li>
    <li>
      <b>"Fill in the chart."</b>
      " Apart from the front door, everyone let go of three things: one before the bang, one at it and one after. Choose a square, and put in any thing that you've read, or empty it. Placing a thing again moves it. The chart is optional, and is saved with your notes until you start over. Your accusation freezes it."
    </li>
    <li>
      <b>"Never guess."</b>
      " A square counts only if the dates, the clues and the alibis leave just one thing that it could hold, once everything is read and logged. The chart says how many count, but not which. Get them all right and the star is yours, whoever you accuse. The verdict then marks each square, and choosing one shows its moment in the replay."
    </li>
  </ul>
}

view YourCases() {
  <h3>"Find your cases"</h3>
  <p class="your-cases">
    "Press the case's name, at the top of the page, to open “Your cases”. It lists each case that you've begun, with your stars so far, and your chart's score once you've accused someone. Choose a row to go back to that case, or enter any number from 1 to 999."
  </p>
}

view Keys() {
  <dl>
    <dt><KeyCaps keys="w"/><KeyCaps keys="a"/><KeyCaps keys="s"/><KeyCaps keys="d"/></dt>
    <dd>"Walk"</dd>
    <dt>"Arrow keys"</dt>
    <dd>"Walk and turn"</dd>
    <dt><KeyCaps keys="r"/><KeyCaps keys="f"/></dt>
    <dd>"Look up and down"</dd>
    <dt><KeyCaps keys="e"/></dt>
    <dd>"Log what's in the crosshair"</dd>
  </dl>
}
