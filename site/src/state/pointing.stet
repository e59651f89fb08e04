// The reading that the player is asking about, and the night that the stage is watching.
import ../rules/record { Reading }
import ./play

var hovered: Reading? = none

// A pinned reading stays while the pointer goes off to cut the stone.
pub var pinned: Reading? = none
var latest_night = 0

pub live reading: Reading? = @hovered else @pinned
pub live night = min(@reading?.night else @latest_night, play.game.nights_seen - 1)

pub fn hover(target: Reading) {
  @hovered = target
  @latest_night = target.night
}

pub fn leave() { @hovered = none }

pub fn pin(target: Reading) {
  @hovered = none
  @pinned = target
  @latest_night = target.night
}

pub fn toggle_pin(target: Reading) {
  if @pinned == target { @pinned = none } else { pin(target) }
}

pub fn clear() {
  @hovered = none
  @pinned = none
}

// News would be hidden behind a pinned reading, so it lets go of that.
task watch_the_newest_night {
  restart on play.game.moon.number, play.game.nights_seen, play.is_won

  clear()
  @latest_night = play.game.nights_seen - 1
}
