// The game that's being played.
import ../rules/game { Game }
import ../rules/moons { Moon }
import ../rules/shape { Cut }

pub var game = Game(Moon(1))

pub fn wait_a_night() { @game.wait_a_night() }

pub fn recut(cuts: [Cut]) { @game.recut(cuts) }
