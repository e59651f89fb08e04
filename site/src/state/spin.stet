// Which moment of which night the stage shows.
import ../rules/bearing
import ../rules/light { View }
import ./chisel
import ./play

const degrees_a_second = 24.0

// After the stone is let go, it waits this long and then takes a second to get up to speed. That
// leaves time to look at a slice, or to move from a graph to the stone.
const seconds_of_rest = 1.0

// In degrees clockwise.
pub var turn = 0.0
pub var is_paused = Window.matches_media("(prefers-reduced-motion: reduce)")

var seconds_left_alone = seconds_of_rest + 1.0

pub live night = play.game.nights_seen - 1

pub live moment = View {
  telescope: play.game.moon.nights[@night].telescope,
  turn: bearing.wrap(@turn.round().to_int_clamped(0, 360)),
}

pub fn toggle() { @is_paused = not @is_paused }

task keep_turning {
  var last_frame = await Window.next_frame()
  loop {
    now = await Window.next_frame()

    // A hidden tab gets no frames, so a long gap counts as a short one.
    advance(min(now - last_frame, 100.0) / 1000.0)
    last_frame = now
  }
}

fn advance(seconds: F64) {
  if chisel.pose != :away {
    @seconds_left_alone = 0.0
  } else if not @is_paused {
    @seconds_left_alone += seconds
    speed = degrees_a_second * (@seconds_left_alone - seconds_of_rest).clamp(0.0, 1.0)
    @turn = (@turn + speed * seconds).floor_mod(360.0)
  }
}
