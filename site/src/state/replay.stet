// Which moment the replay shows, and whether it's running.
import ../house/tracks { tracks_of }
import ../play/playback { played_on }
import ../rules/cooling { Age, story_length }
import ./game

const start = F64(story_length)

pub var age = start
pub var is_playing = false
pub var shows_heat = false

pub live seconds: Age = @age.ceil().to_int_clamped(0, story_length)
pub live tracks = tracks_of(game.case)
pub live poses = @tracks.map(track => track.pose_at(@age))

// It plays by itself, except for someone who has asked for less motion.
pub fn begin() {
  @age = start
  @shows_heat = false
  @is_playing = not Window.matches_media("(prefers-reduced-motion: reduce)")
}

pub fn pause() { @is_playing = false }

pub fn play() {
  if @age == 0.0 { @age = start }
  @is_playing = true
}

pub fn seek(to: Int) {
  @age = F64(to).clamp(0.0, start)
  pause()
}

pub fn play_the_bang() {
  @age = F64(game.case.bang + 10)
  play()
}

pub fn show_heat(is_shown: Bool) { @shows_heat = is_shown }

task run {
  run while @is_playing

  var last_frame = await Window.next_frame()
  while @age > 0.0 {
    now = await Window.next_frame()

    // A hidden tab gets no frames, so a long gap counts as a short one.
    @age = played_on(@age, min(now - last_frame, 250.0) / 1000.0, @tracks, game.case.bang)
    last_frame = now
  }

  pause()
}
