// The reading that the player is asking about, and the night that the stage is watching.
import ../rules/record { Reading }
import ./message
import ./play

// One spell of pointing at a reading, or of holding it. They're numbered from 1 as they begin.
data Look { reading: Reading, number: Int }

pub var looks_taken = 0
var hovering: Look? = none

// A held reading stays while the pointer goes off to cut the stone.
var holding: Look? = none
var latest_night = 0

live look: Look? = @hovering else @holding

pub live reading: Reading? = @look?.reading
pub live held: Reading? = @holding?.reading
pub live night = min(@reading?.night else @latest_night, play.game.nights_seen - 1)

// Whether a reading shows, and the player turned to it after taking that many looks.
pub fn is_look_after(looks: Int) -> Bool { @look is some(it) and it.number > looks }

pub fn hover(target: Reading) {
  if @hovering?.reading != target { @hovering = begin_look(target) }
  @latest_night = target.night
}

pub fn leave() { @hovering = none }

pub fn hold(target: Reading) {
  @hovering = none
  @holding = begin_look(target)
  @latest_night = target.night
}

pub fn toggle_hold(target: Reading) {
  if @held == target { @holding = none } else { hold(target) }
}

pub fn clear() {
  @hovering = none
  @holding = none
}

fn begin_look(target: Reading) -> Look {
  @looks_taken += 1
  Look { reading: target, number: @looks_taken }
}

// A night or a win would be hidden behind a held reading, so this lets go of that, unless its
// notes are telling what the same move cut away.
task watch_the_newest_night {
  restart on play.game.moon.number, play.game.nights_seen, play.is_won

  if message.shown is none { clear() }
  @latest_night = play.game.nights_seen - 1
}
