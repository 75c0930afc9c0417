// The player's readings, each drawn as the stretch of time in which its thing was let go.
import icons { Icon }
import ../play/clues { Clues }
import ../play/words { capitalized, date_of, remarks_on }
import ../rules/cooling { Period, story_length }
import ../rules/evidence { Reading }
import ../state/game

// Time runs from ten minutes ago at the left to now at the right.
fn percent_along(age: Int) -> F64 {
  (F64(story_length - age) * 100.0 / F64(story_length)).round_to(2)
}

pub view Timeline() {
  <section aria-labelledby="timeline">
    <h2 id="timeline">"When each thing was let go"</h2>
    if game.readings.is_empty() {
      <p class="nothing-yet">"Click a ring in the thermal view, and its print is dated here."</p>
    } else {
      <div class="axis" aria-hidden="true"><span>"10 min ago"</span><span>"now"</span></div>
      <ol class="bare-list">
        for reading in game.readings key reading.thing { <li><Row reading={reading}/></li> }
      </ol>
    }
  </section>
}

pub view Row(reading: Reading) {
  bang = game.readings.first_where(it => it.thing == :dial)?.period
  thing = reading.thing
  remarks = remarks_on(reading)

  <div
    class="reading"
    class.is-undated={reading.period is none}
    class.is-skewed={remarks.has(:skewed)}
    class.is-cat={remarks.has(:cat)}
  >
    <div class="what">
      <b>{capitalized(thing.label)}</b>
      <small>
        if thing == :dial { "the bang" } else { "{thing.room.label} · {thing.pastime.label}" }
      </small>
    </div>
    if reading.period is some(date) {
      <div class="track">
        if bang is some(period) { <Stretch period={period} class="bang"/> }
        <Stretch period={date} class="bar"/>
      </div>
    }
    <div class="when">
      <span>{date_of(reading)}</span>
      <div class="remarks">
        for remark in remarks {
          <small class={remark.name}>
            if remark == :cat { <Icon name={icons.cat}/> }
            " {remark.label}"
          </small>
        }
      </div>
    </div>
    <ClueTags clues={game.clues_on(thing)}/>
  </div>
}

view ClueTags(clues: Clues) {
  footprint = clues.footprint else return

  <div class="clues">
    if clues.build is some(build) { <small class="clue">{build.name}</small> " " }
    match footprint {
      :read(footwear) => <small class="clue">{footwear.name}</small>
      :waiting => <small class="waiting"><Icon name={icons.footprints}/>" footprint waiting"</small>
      :faded => <small>"footprint faded"</small>
    }
  </div>
}

view Stretch(period: Period, ...i) {
  <i
    style.left="{percent_along(period.oldest)}%"
    style.right="{(100.0 - percent_along(period.newest)).round_to(2)}%"
    ...
  ></i>
}
