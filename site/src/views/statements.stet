// What each resident says.
import ../play/words { activity }
import ../rules/household { Resident }
import ../state/game
import ./looks { Portrait }

pub view Statements() {
  <section aria-labelledby="statements">
    <h2 id="statements">"Everyone denies it"</h2>
    <ul>
      for resident in Resident.all { <Statement resident={resident}/> }
    </ul>
  </section>
}

view Statement(resident: Resident) {
  is_believed = game.notebook.believes(resident)

  <li class="statement" class.is-believed={is_believed}>
    <Portrait resident={resident}/>
    <h3>{resident.label} <small>" {resident.role}"</small></h3>
    <p>
      "“{resident.denial} At the bang I was "
      <strong>{activity(game.case.evening.alibi_of(resident))}</strong>
      ".”"
    </p>
    <div class="choices">
      <label>
        <input
          type="checkbox"
          aria-label="Believe {resident.label}"
          checked={is_believed}
          on.change={game.write(:belief(resident, checked))}
        />
        "Believe"
      </label>
    </div>
  </li>
}
