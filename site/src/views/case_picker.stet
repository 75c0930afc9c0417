// The name of the case, between buttons for the one before and the one after.
import icons { Icon }
import ../rules/invent { CaseNumber, title_of }
import ../state/game

pub view CasePicker() {
  <nav aria-label="Cases">
    <Step label="Previous case" to={CaseNumber.of(game.number - 1)} icon={icons.chevron_left}/>
    <p class="case-name"><b>"Case {game.number}"</b> " {title_of(game.number)}"</p>
    <Step label="Next case" to={CaseNumber.of(game.number + 1)} icon={icons.chevron_right}/>
  </nav>
}

view Step(label: Str, to: CaseNumber?, icon: icons.Drawing) {
  <button
    class="ghost icon"
    aria-label={label}
    disabled={to is none}
    on.click={if to is some(number) { game.open_case(number) }}
  >
    <Icon name={icon}/>
  </button>
}
