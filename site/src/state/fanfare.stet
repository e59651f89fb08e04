// The flourishes that answer a slice, a night that fits and a win. They change nothing in the game.
import ../paint/flourish { Flourish }
import ../rules/shape { Cut, Shape }
import ./sound

const seconds_to_play = 1.3

pub var playing: List<Flourish> = []

pub fn chip(before: Shape, blade: Cut) {
  sound.chink(F64(blade.reach) / F64(shape.radius))
  begin(:offcut(before, blade))
}

pub fn cheer_night() {
  sound.chime([587.33, 880.0])
  begin(:ripples(1))
}

pub fn cheer_win() {
  sound.chime([587.33, 739.99, 880.0, 1174.66, 1479.98])
  begin(:ripples(4))
}

fn begin(take kind: flourish.Kind) {
  if not Window.matches_media("(prefers-reduced-motion: reduce)") {
    @playing.push(Flourish { kind })
  }
}

pub fn advance(seconds: F64) {
  if @playing.is_empty() { return }
  for edit each in @playing { each.progress += seconds / seconds_to_play }
  @playing.retain(each => each.progress < 1.0)
}
