// The last ten minutes, in ordinary light.
import browser
import icons { Icon }
import ../play/playback { caption_of, glows_at }
import ../play/words { clock }
import ../rules/cooling { story_length }
import ../state/game
import ../state/presses
import ../state/replay
import ./backdrop
import ./glows { draw_heat }
import ./replay_frame { draw_house, draw_household }

pub view Replay() {
  task roll { replay.begin() }

  <div class="stage">
    <canvas
      id="replay"
      class="replay"
      width={backdrop.width}
      height={backdrop.height}
      role="img"
      aria-label="The house from above, with the lights on"
      on.mount={await keep_painted(element)}
    ></canvas>
    <section class="player" aria-label="Replay">
      <Controls/>
      <Captions/>
    </section>
  </div>
}

fn keep_painted(canvas: HTMLCanvasElement) {
  pen = canvas.get_context("2d") else return
  house = pen.create_pattern(backdrop.lit_house(), "no-repeat") else return
  loop {
    (age, shows_heat) = (replay.age, replay.shows_heat)
    draw_house(pen)
    if shows_heat {
      draw_heat(pen, glows_at(replay.seconds, game.heat.marks), game.case.evening.quirks)
    }

    draw_household(pen, if shows_heat { none } else { house }, replay.poses, age, game.case.bang)
    await until replay.age != age or replay.shows_heat != shows_heat
  }
}

view Controls() {
  seconds = replay.seconds
  time = if seconds == 0 { "now" } else { "{clock(seconds)} ago" }

  <div class="controls">
    <button
      class="icon"
      aria-label={if replay.is_playing { "Pause" } else { "Play" }}
      on.click={if replay.is_playing { replay.pause() } else { replay.play() }}
    >
      <Icon name={if replay.is_playing { icons.pause } else { icons.play }}/>
    </button>
    <presses.Slider
      class="slider"
      aria-label="Time"
      aria-valuetext={time}
      length={story_length}
      position={story_length - seconds}
      on.slide={replay.seek(story_length - value)}
    />
    <span class="time">{time}</span>
    <button class="small" on.click={replay.play_the_bang()}>"Show me the bang"</button>
    <label>
      <input
        type="checkbox"
        role="switch"
        checked={replay.shows_heat}
        on.change={replay.show_heat(checked)}
      />
      "Show the heat"
    </label>
  </div>
}

view Captions() {
  <ul class="bare-list">
    for i, pose in replay.poses key i {
      <li class="caption" class.is-caught={pose.doing == :touching(:dial)}>
        <b>{pose.who.label()}</b>
        <span>{caption_of(pose)}</span>
      </li>
    }
  </ul>
}
