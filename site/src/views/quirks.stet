// The quirks that she has logged, and a hint for each of the others.
import icons { Icon }
import ../rules/sources { Quirk, quirk_source }
import ../state/game

pub view Quirks() {
  all = game.case.evening.quirks

  <section aria-labelledby="quirks">
    <h2 id="quirks">"Quirks of the house" <small>"{game.logged.size} of {all.size}"</small></h2>
    <ul class="bare-list">
      for quirk in all { <Line quirk={quirk} is_logged={game.logged.has(quirk)}/> }
    </ul>
  </section>
}

view Line(quirk: Quirk, is_logged: Bool) {
  is_warm = quirk_source(quirk).strength > 0

  <li class="quirk" class.is-logged={is_logged} class.is-warm={is_warm}>
    <Icon name={if is_warm { icons.flame } else { icons.wind }}/>
    if is_logged {
      {quirk.label}
    } else {
      "{if is_warm { "Warmth" } else { "A draft" }} in the {quirk.room.label}"
    }
  </li>
}
