// The name of the case, which opens the list, between buttons for the one before and the one after.
import icons { Icon }
import ../rules/invent { CaseNumber, title_of }
import ../state/game
import ./case_list { CaseList }

pub view CasePicker() {
  var is_listing = false

  <nav aria-label="Cases">
    <Step label="Previous case" to={CaseNumber.of(game.number - 1)} icon={icons.chevron_left}/>
    <button class="case-name" aria-haspopup="dialog" on.click={@is_listing = true}>
      <span><b>"Case {game.number}"</b> " {title_of(game.number)}"</span>
      <Icon name={icons.chevron_down}/>
    </button>
    <Step label="Next case" to={CaseNumber.of(game.number + 1)} icon={icons.chevron_right}/>
  </nav>
  if @is_listing { <CaseList on.close={@is_listing = false}/> }
}

view Step(label: Str, to: CaseNumber?, icon: icons.Drawing) {
  <button
    class="ghost icon"
    aria-label={label}
    disabled={to is none}
    on.click={if to is some(number) { game.open_case(number) }}
  >
    <Icon name={icon}/>
  </button>
}
