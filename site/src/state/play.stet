// The game that's being played, and its Undo.
import extra/undo
import ../rules/game { Game }
import ../rules/moons { Moon }
import ../rules/shape { Cut }
import ./chisel

pub var game = Game(Moon(1))

// Only the cuts are undone. A night that has come stays.
var history = undo.History<List<Cut>>.new()

pub live is_won = @game.is_won()
pub live can_ping = not @is_won and @game.next_echo() is not none
pub live can_undo = @history.can_undo()
pub live can_redo = @history.can_redo()

pub fn open(number: moons.Number) {
  chisel.put_down()
  @history.clear()
  @game = Game(Moon(number))
}

// A change that leaves the stone as it was isn't a step to undo.
pub fn recut(cuts: [Cut]) {
  before = @game.model.cuts()
  apply(cuts)
  if @game.model.cuts() != before { @history.record(before) }
}

pub fn step_back() {
  var cuts = @game.model.cuts()
  if @history.undo(edit cuts) { apply(cuts) }
}

pub fn step_forward() {
  var cuts = @game.model.cuts()
  if @history.redo(edit cuts) { apply(cuts) }
}

pub fn wait_a_night() { @game.wait_a_night() }

pub fn ping() {
  if @can_ping { @game.ping() }
}

// The chisel is put down, since the slice that it held may be gone.
fn apply(cuts: [Cut]) {
  chisel.put_down()
  @game.recut(cuts)
}
