// Which moment of which night the stage shows.
import ../rules/bearing
import ../rules/light { View }
import ./chisel
import ./play
import ./pointing

const degrees_a_second = 24.0

// After the stone is let go, it waits this long and then takes a second to get up to speed. That
// leaves time to look at a slice, or to move from a graph to the stone.
const seconds_of_rest = 1.0

// In degrees clockwise.
pub var turn = 0.0
var is_paused = Window.matches_media("(prefers-reduced-motion: reduce)")

var seconds_left_alone = seconds_of_rest + 1.0

pub live is_stopped = @is_paused or pointing.held is not none

pub live moment = pointing.reading?.view else View {
  telescope: play.game.moon.nights[pointing.night].telescope,
  turn: bearing.wrap(@turn.round().to_int_clamped(0, 360)),
}

pub fn toggle() {
  @is_paused = not @is_stopped
  @seconds_left_alone = seconds_of_rest + 1.0
  pointing.clear()
}

pub fn advance(seconds: F64) {
  if pointing.reading is some(reading) {
    @seconds_left_alone = 0.0
    swing_toward(F64(reading.view.turn), seconds)
  } else if chisel.pose != :away {
    @seconds_left_alone = 0.0
  } else if not @is_paused {
    @seconds_left_alone += seconds
    speed = degrees_a_second * (@seconds_left_alone - seconds_of_rest).clamp(0.0, 1.0)
    @turn = (@turn + speed * seconds).floor_mod(360.0)
  }
}

// Goes the short way round, and slows as it arrives.
fn swing_toward(target: F64, seconds: F64) {
  to_go = (target - @turn + 180.0).floor_mod(360.0) - 180.0
  left = to_go * (-16.0 * seconds).exp()
  @turn = (target - if left.abs() < 0.05 { 0.0 } else { left }).floor_mod(360.0)
}
