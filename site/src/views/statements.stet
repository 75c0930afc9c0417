// What each resident says.
import widgets/dialog
import ../play/words { activity, pair_in_words }
import ../rules/household { Resident }
import ../state/game
import ./looks { Portrait }

pub view Statements() {
  <section aria-labelledby="statements">
    <h2 id="statements">"Everyone denies it"</h2>
    <ul class="bare-list">
      for resident in Resident.all { <Statement resident={resident}/> }
    </ul>
  </section>
}

fn accuse(resident: Resident) {
  number = game.number
  left = game.unlogged.size
  detail = "You get one accusation, and then the lights come on."
    + (if left == 0 {
      ""
    } else {
      " You still have {left.with_noun("quirk", "quirks")} to log."
    })

  is_sure = await dialog.confirm(
    "Was it {resident.label}?",
    detail: detail,
    accept: "It was {resident.label}",
    decline: "Keep looking",
  )

  // Another tab may have opened another case meanwhile.
  if is_sure and game.number == number { game.write(:accusation(resident)) }
}

view Statement(resident: Resident) {
  is_believed = game.notebook.believes(resident)

  <li class="statement" class.is-believed={is_believed}>
    <Portrait resident={resident}/>
    <h3>{resident.label} <small>" {resident.role}"</small></h3>
    <p>
      "“{resident.denial} At the bang I was "
      <strong>{activity(game.case.evening.alibi_of(resident))}</strong>
      ".” "
      <small class="clue">{pair_in_words(resident)}</small>
    </p>
    <div class="choices">
      <label>
        <input
          type="checkbox"
          aria-label="Believe {resident.label}"
          checked={is_believed}
          on.change={game.write(:belief(resident, checked))}
        />
        "Believe"
      </label>
      <button class="small" aria-label="Accuse {resident.label}" on.click={await accuse(resident)}>
        "Accuse"
      </button>
    </div>
  </li>
}
