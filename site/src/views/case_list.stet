// The dialog that lists the cases that she has begun, and takes her to any case.
import fields
import icons { Icon }
import extra/data_table { Query }
import extra/data_table/pagination { Pagination }
import widgets/dialog
import ../play/notebook { Merit }
import ../play/standing { standing_in }
import ../play/words { case_number_in }
import ../rules/invent { CaseNumber, invent_case, last_case, title_of }
import ../state/game

// A row's stars need its whole case to be invented, so that's done only for the page that shows.
const page_size = 10

data Row { number: CaseNumber }
Row is fields.Fields

pub view CaseList(on.close) {
  fn go_to(number: CaseNumber) {
    game.open_case(number)
    on.close()
  }

  <dialog.Dialog class="case-list" aria-labelledby="case-list" on.close={on.close()}>
    <header>
      <h2 id="case-list" tabindex="-1" autofocus>"Your cases"</h2>
      <button class="ghost" on.click={on.close()}>"Close"</button>
    </header>
    <NumberBox on.choose={go_to(value)}/>
    if game.begun.is_empty() {
      <p class="nothing-yet">"You haven't begun a case yet."</p>
    } else {
      <Rows on.choose={go_to(value)}/>
    }
  </dialog.Dialog>
}

view NumberBox(on.choose: CaseNumber) {
  var typed = ""
  var is_refused = false

  fn enter() {
    if case_number_in(@typed) is some(number) { on.choose(number) } else { @is_refused = true }
  }

  <form on.submit={enter()}>
    <label for="case-number">"Case number"</label>
    <input
      id="case-number"
      inputmode="numeric"
      autocomplete="off"
      aria-invalid={@is_refused}
      value={edit @typed}
      on.input={@is_refused = false}
    />
    <button>"Go"</button>
    if @is_refused { <p role="alert">"Cases go from 1 to {last_case}."</p> }
  </form>
}

view Rows(on.choose: CaseNumber) {
  // It opens on the page that has the case that she's in, or else on the first.
  var query = Query { page: (game.begun.find(game.number) else 0) / page_size + 1, page_size }
  live columns = [
    data_table.column("name", "Case", cell_class: "wrap", has_data: false),
    data_table.column("standing", "How it's going", cell_class: "wrap", has_data: false),
  ]
  live table = data_table.table(
    game.begun.map(number => Row { number }),
    it => "{it.number}",
    @columns,
    @query,
    on.query: @query = value,
  )

  <data_table.Table table={@table} label="Cases that you've begun" cards={false}>
    view cell(row, field) {
      if field == "name" {
        <Name number={row.number} on.choose={on.choose(row.number)}/>
      } else {
        <HowItIsGoing number={row.number}/>
      }
    }
  </data_table.Table>
  if @table.page_count > 1 {
    <Pagination
      page={@table.page_number}
      page_count={@table.page_count}
      label="Pages of cases"
      on.change={@table.show(@query.with_page(value))}
    />
  }
}

view Name(number: CaseNumber, on.choose) {
  <button class="row-link plain" aria-current={number == game.number} on.click={on.choose()}>
    <b>"Case {number}"</b>
    " "
    <span>{title_of(number)}</span>
  </button>
}

view HowItIsGoing(number: CaseNumber) {
  live case = invent_case(number)
  live standing = standing_in(@case, game.notebook_on(number))

  <div class="standing">
    <span class="stars" role="img" aria-label="{@standing.stars} of {Merit.all.size} stars">
      for i in 0..Merit.all.size {
        <Icon name={icons.star} class.is-earned={i < @standing.stars}/>
      }
    </span>
    if @standing.score is some(score) {
      <span>"closed"</span>
      <small>" {score.right} of {score.settled} right"</small>
    } else {
      <span class="is-unfinished">"unfinished"</span>
      <small>" scored once you accuse"</small>
    }
  </div>
}
