// The game that's being played.
import ../rules/game { Game }
import ../rules/moons { Moon }

pub var game = Game(Moon(1))

pub fn wait_a_night() { @game.wait_a_night() }
