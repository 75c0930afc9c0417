// The card below the thermal view, which explains what she logged last.
import browser
import ../play/words { account_of, account_of_clues, capitalized, degrees, warning_for }
import ../rules/cooling { camera_error }
import ../rules/evidence { reading_of }
import ../rules/sources { Quirk, quirk_source }
import ../rules/things { Thing }
import ../state/acting
import ../state/game
import ./curves { Curves }
import ./screen { take_photo }

pub view LatestFinding() {
  <section class="finding" aria-label="Latest finding" aria-live="polite">
    if acting.latest is some(finding) {
      <canvas
        key={finding.topic}
        role="img"
        aria-label="A thermal photo of it"
        on.mount={take_photo(element, finding.camera)}
      ></canvas>
      match finding.topic {
        :thing(thing) => <ThingCard thing={thing}/>
        :footprint(thing) => <FootprintCard thing={thing}/>
        :quirk(quirk) => <QuirkCard quirk={quirk}/>
      }
    } else {
      <Introduction/>
    }
  </section>
}

view Introduction() {
  <div class="words">
    <h2>"Who touched the thermostat?"</h2>
    <p>
      "When the dial turned, the old boiler went " <em>"bang"</em>
      ", and everyone let go of whatever they were touching. Now they're all in the garden, and you have the house and a thermal camera. A print starts to cool when it's let go, so its warmth is a clock."
    </p>
    <p class="controls">
      <b>"Drag"</b>
      " to look. "
      <b>"Click"</b>
      " the floor or the plan to walk, a ring to read a print, and any odd hot or cold patch to log it."
    </p>
  </div>
  <Curves reading={none}/>
}

view ThingCard(thing: Thing) {
  reading = reading_of(game.case.evening, thing, game.logged)

  <div class="words">
    <h2>{capitalized(thing.label)}</h2>
    <p class="kind">"{capitalized(thing.material.name)}, which {thing.material.pace}"</p>
    <p class="account">{account_of(reading)}</p>
    if warning_for(reading) is some(warning) { <p class="skew-warning">{warning}</p> }
    <Whose thing={thing}/>
  </div>
  <Curves reading={reading}/>
}

view FootprintCard(thing: Thing) {
  <div class="words">
    <h2>"Footprint by the {thing.label}"</h2>
    <p class="kind">"The first step of whoever let go of it"</p>
    <Whose thing={thing}/>
  </div>
}

view Whose(thing: Thing) {
  clues = game.clues_on(thing)
  account = account_of_clues(clues) else return

  <div class="clues">
    <p class="whose">{account}</p>
    if clues.footprint == :waiting {
      // From where she stands, the furniture or the plan may hide the footprint's ring.
      <button
        class="small"
        on.click={
          acting.carry_out(:go_to_footprint(thing))
          Window.scroll_into_view("viewfinder")
        }
      >
        "Go to the footprint"
      </button>
    }
  </div>
}

view QuirkCard(quirk: Quirk) {
  <div class="words">
    <h2>{quirk.label}</h2>
    <p class="kind">"A quirk of the {quirk.room.label}"</p>
    <p>{quirk.remark}</p>
    for reading in game.readings key reading.thing {
      effect = quirk_source(quirk).warmth_at(reading.thing.spot())
      if effect.abs() >= camera_error {
        <p class="correction">
          "It {if effect > 0 { "warms" } else { "chills" }} the {reading.thing.label} by {degrees(effect.abs())}, and your reading now allows for that."
        </p>
      }
    }
  </div>
}
