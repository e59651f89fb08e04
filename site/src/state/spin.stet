// Which moment of which night the stage shows.
import ../rules/bearing
import ../rules/light { View }
import ./play

const degrees_a_second = 24.0

// In degrees clockwise.
pub var turn = 0.0
pub var is_paused = Window.matches_media("(prefers-reduced-motion: reduce)")

pub live night = play.game.nights_seen - 1

pub live moment = View {
  telescope: play.game.moon.nights[@night].telescope,
  turn: bearing.wrap(@turn.round().to_int_clamped(0, 360)),
}

pub fn toggle() { @is_paused = not @is_paused }

task keep_turning {
  var last_frame = await Window.next_frame()
  loop {
    now = await Window.next_frame()

    // A hidden tab gets no frames, so a long gap counts as a short one.
    advance(min(now - last_frame, 100.0) / 1000.0)
    last_frame = now
  }
}

fn advance(seconds: F64) {
  if not @is_paused {
    @turn = (@turn + degrees_a_second * seconds).floor_mod(360.0)
  }
}
