// The stones that are kept on this moon, and the one that's being compared with the model.
import storage
import ../rules/rivals { Rivals }
import ../rules/shape { Cut, Shape }
import ./chisel
import ./play

// They aren't in the logbook, which every move writes again. A tab that still runs an earlier
// version of the page would drop them from that.
live saved =
  storage.slot("chisel-kept", Rivals(), area: :unsent, on.outside_change: follow_other_tab())

pub live stones = @saved.value.on(play.game.moon.number)
pub live can_keep = @saved.value.can_keep(play.game.moon.number, play.game.model)

// It goes by its cuts, so it's still the same stone when another tab discards an older one.
pub var chosen: List<Cut>? = none
pub live rival: Shape? = @chosen.map(cuts => shape.carve(cuts))

pub fn keep() {
  if not @can_keep { return }
  chisel.put_down()
  (moon, stone) = (play.game.moon.number, play.game.model)
  @saved.change(rivals => rivals.keep(moon, stone))
}

pub fn toggle_choice(cuts: List<Cut>) {
  @chosen = if @chosen == cuts { none } else { cuts }
}

pub fn use_chosen() {
  if @chosen.take() is some(cuts) { play.recut_with_undo(cuts) }
}

pub fn discard_chosen() {
  unwanted = @chosen.take() else return
  moon = play.game.moon.number
  @saved.change(rivals => rivals.discard(moon, unwanted))
}

fn follow_other_tab() {
  if @chosen is some(cuts) and not @stones.has(cuts) { @chosen = none }
}

task forget_choice {
  restart on play.game.moon.number

  @chosen = none
}

// A tab that has missed a save catches up at its next move, as it does with slices.
task catch_up {
  restart on play.game

  @saved.read_again()
}
