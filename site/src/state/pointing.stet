// The reading that the player is asking about, and the night that the stage is watching.
import ../rules/record { Reading }
import ./play { News }

var hovered: Reading? = none

// A held reading stays while the pointer goes off to cut the stone.
pub var held: Reading? = none
var latest_night = 0

// Whether the hovered reading, and the held one, were there before the latest news came.
var was_hovered_first = false
var was_held_first = false

pub live reading: Reading? = @hovered else @held
pub live night = min(@reading?.night else @latest_night, play.game.nights_seen - 1)

live came_before_news = if @hovered is none {
  @held is not none and @was_held_first
} else {
  @was_hovered_first
}

// The news that takes the place of the reading's advice. A stone that wins has none to tell.
pub live news: News? = if @came_before_news and not play.is_won { play.news } else { none }

pub fn make_way_for_news() {
  @was_hovered_first = true
  @was_held_first = true
}

pub fn hover(target: Reading) {
  if @hovered != target { @was_hovered_first = false }
  @hovered = target
  @latest_night = target.night
}

pub fn leave() { @hovered = none }

pub fn hold(target: Reading) {
  @hovered = none
  @held = target
  @was_held_first = false
  @latest_night = target.night
}

pub fn toggle_hold(target: Reading) {
  if @held == target { @held = none } else { hold(target) }
}

pub fn clear() {
  @hovered = none
  @held = none
}

// A night or a win would be hidden behind a held reading, so this lets go of that, unless its
// notes are telling what the same move cut away.
task watch_the_newest_night {
  restart on play.game.moon.number, play.game.nights_seen, play.is_won

  if @news is none { clear() }
  @latest_night = play.game.nights_seen - 1
}
