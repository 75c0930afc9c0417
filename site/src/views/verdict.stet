// Who did it, how well the player did, and what everyone was really up to.
import icons { Icon }
import widgets/dialog
import ../play/notebook { Merit }
import ../play/verdict { truth_about }
import ../play/words { activity }
import ../rules/household { Resident }
import ../rules/invent { CaseNumber }
import ../state/game
import ./looks { Portrait }
import ./retraced { Retraced }

pub view Verdict(accused: Resident) {
  culprit = game.case.culprit

  <section class="verdict" class.is-right={accused == culprit}>
    <Portrait resident={culprit}/>
    <h2 tabindex="-1" autofocus>
      if accused == culprit {
        "Yes, it was {culprit.label}."
      } else {
        "Not {accused.label}. It was {culprit.label}."
      }
    </h2>
    <blockquote>"“{culprit.confession}”"</blockquote>
    <ul class="bare-list merits">
      for merit in Merit.all { <Star merit={merit}/> }
    </ul>
    <div class="onward">
      if CaseNumber.of(game.number + 1) is some(next) {
        <button class="primary" on.click={game.open_case(next)}>"Take case {next}"</button>
      }
      <button class="ghost start-over" on.click={await ask_to_start_over()}>
        "Start this one over"
      </button>
    </div>
  </section>
  <Retraced/>
  <section aria-labelledby="truth">
    <h2 id="truth">"What the prints said"</h2>
    <ul class="bare-list truths">
      for resident in Resident.all { <Truth resident={resident}/> }
    </ul>
  </section>
}

fn ask_to_start_over() {
  number = game.number
  notebook = game.notebook
  is_sure = await dialog.confirm(
    "Start case {number} over?",
    detail: "Your notes on it, your accusation and your stars will be erased.",
    accept: "Start over",
    decline: "Keep them",
    is_destructive: true,
  )

  // Another tab may have opened another case meanwhile, or begun new notes on this one.
  if is_sure and game.number == number and game.notebook == notebook { game.start_over() }
}

view Star(merit: Merit) {
  is_earned = game.has_earned(merit)

  <li class.is-earned={is_earned}>
    <Icon name={icons.star} role="img" aria-label={if is_earned { "Earned" } else { "Missed" }}/>
    {merit.label}
  </li>
}

view Truth(resident: Resident) {
  <li class.is-lie={resident == game.case.culprit}>
    <Portrait resident={resident}/>
    <div>
      <p class="said">
        <b>{resident.label}</b> " “I was {activity(game.case.evening.alibi_of(resident))}.”"
      </p>
      <p class="truth">{truth_about(resident, game.case)}</p>
    </div>
  </li>
}
