// The button that explains the game, and its dialog.
import icons { Icon }
import widgets/dialog
import widgets/shortcuts { KeyCaps }
import ../state/walk
import ./curves { Curves }

pub view Help() {
  var is_open = false

  <button
    class="ghost"
    on.click={
      walk.release_all()
      @is_open = true
    }
  >
    <Icon name={icons.circle_question_mark}/>
    "How to play"
  </button>
  if @is_open {
    <dialog.Dialog class="help" aria-label="How to play" on.close={@is_open = false}>
      <h2>"How to play"</h2>
      <Steps/>
      <div class="reference">
        <Curves reading={none}/>
        <Keys/>
      </div>
      <button class="primary" on.click={@is_open = false}>"Back to the house"</button>
    </dialog.Dialog>
  }
}

view Steps() {
  <ol>
    <li>
      <b>"Date the bang."</b>
      " Turning the thermostat made the boiler bang, and everyone let go of what they were touching. Click the dial's ring to learn when."
    </li>
    <li>
      <b>"Check the alibis."</b>
      " Three are true, so each has a print from that same moment. Go by the dates and not the glow, since metal cools much faster than a cushion. The cat is nobody's alibi."
    </li>
    <li>
      <b>"Log the quirks."</b>
      " A hidden pipe makes a print look newer, and a draft makes it look older. Click the hot or cold patch, and your dates are corrected."
    </li>
    <li>
      <b>"Accuse someone."</b>
      " You get one try. There's no hurry, because nothing cools while you look."
    </li>
  </ol>
}

view Keys() {
  <dl>
    <dt><KeyCaps keys="w"/><KeyCaps keys="a"/><KeyCaps keys="s"/><KeyCaps keys="d"/></dt>
    <dd>"Walk"</dd>
    <dt>"Arrow keys"</dt>
    <dd>"Walk and turn"</dd>
    <dt><KeyCaps keys="r"/><KeyCaps keys="f"/></dt>
    <dd>"Look up and down"</dd>
    <dt><KeyCaps keys="e"/></dt>
    <dd>"Log what's in the crosshair"</dd>
  </dl>
}
