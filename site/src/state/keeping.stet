// The stones that are kept on this moon.
import storage
import ../rules/rivals { Rivals }
import ./chisel
import ./play

// They aren't in the logbook, which every move writes again. A tab that still runs an earlier
// version of the page would drop them from that.
live saved = storage.slot("chisel-kept", Rivals(), area: :unsent)

pub live stones = @saved.value.on(play.game.moon.number)
pub live can_keep = @saved.value.can_keep(play.game.moon.number, play.game.model)

pub fn keep() {
  if not @can_keep { return }
  chisel.put_down()
  (moon, stone) = (play.game.moon.number, play.game.model)
  @saved.change(rivals => rivals.keep(moon, stone))
}

// A tab that has missed a save catches up at its next move, as it does with slices.
task catch_up {
  restart on play.game

  @saved.read_again()
}
