// The game that's being played, its Undo, and the logbook that it's saved in. Every move goes
// through `save_move`, which alone writes the logbook.
import storage
import extra/undo
import ../rules/game { Game }
import ../rules/logbook { Logbook }
import ../rules/moons
import ../rules/shape { Cut }
import ./chisel
import ./fanfare
import ./message

// The first version saved in `:local`, where a browser that's killed loses the latest saves. That
// logbook stands in until there's one in `:unsent`, which outlasts a crash.
live first_saved = storage.slot("chisel-logbook", Logbook {})

live saved = storage.slot(
  "chisel-logbook",
  @first_saved.value,
  area: :unsent,
  on.outside_change: follow_other_tab(),
)

pub live logbook = @saved.value

pub var game = @logbook.resume(@logbook.current)

// Only the cuts are undone. A night or an echo that has come stays.
var history = undo.History<List<Cut>>.new()

pub live is_won = @game.is_won()
pub live is_uncut = @game.model.cuts().is_empty()
pub live can_ping = not @is_won and @game.next_echo() is not none
pub live can_undo = @history.can_undo()
pub live can_redo = @history.can_redo()

pub fn open(number: moons.Number) {
  if number == @game.moon.number { return }
  resume_and_empty_undo(@logbook.resume(number))
  _ = check_in()
}

// A change that leaves the stone as it was isn't a step to undo. Returns false if the change was
// dropped for another tab's work.
pub fn recut_with_undo(cuts: [Cut]) -> ignorable Bool {
  before = @game
  if not recut_without_undo(cuts) { return false }
  if @game.model == before.model { return true }
  @history.record(before.model.cuts())
  lost = before.model.count_cut_away(cuts, @game.model)
  if lost > 0 { message.tell(:cut_away(lost)) }
  if @is_won and not before.is_won() {
    fanfare.cheer_win()
  } else if @game.nights_seen > before.nights_seen {
    fanfare.cheer_night()
  }

  true
}

pub fn swap_sides() {
  if not @is_uncut { recut_with_undo(@game.model.swapped_cuts()) }
}

// A refusal is told only if it's about the stone that's saved, which another tab may have changed.
pub fn send_across(slice: Cut) {
  if @game.model.cuts_sending(slice) is some(cuts) {
    fanfare.chip(@game.model, slice.opposite())
    recut_with_undo(cuts)
  } else {
    chisel.put_down()
    if check_in() { message.tell(:nothing_across) }
  }
}

// The stone and its Undo, as they once were.
pub type Checkpoint { cuts: List<Cut>, history: undo.History<List<Cut>> }

pub fn checkpoint() -> Checkpoint { Checkpoint { cuts: @game.model.cuts(), history: @history } }

// Takes back what's been cut since, and leaves no step to undo or redo for it. Returns false if
// another tab has changed the stone.
pub fn rewind(to: Checkpoint) -> Bool {
  if not recut_without_undo(to.cuts) { return false }
  @history = to.history
  true
}

pub fn step_back() {
  var cuts = @game.model.cuts()
  if @history.undo(edit cuts) { _ = recut_without_undo(cuts) }
}

pub fn step_forward() {
  var cuts = @game.model.cuts()
  if @history.redo(edit cuts) { _ = recut_without_undo(cuts) }
}

pub fn wait_a_night() {
  var next = @game
  next.wait_a_night()
  _ = save_move(next)
}

pub fn ping() {
  if not @can_ping { return }
  var next = @game
  next.ping()
  _ = save_move(next)
}

// The chisel is put down, since the slice that it held may be gone.
fn recut_without_undo(cuts: [Cut]) -> Bool {
  chisel.put_down()
  var next = @game
  next.recut(cuts)
  save_move(next)
}

// Saves this moon as the one that a reload opens. Returns false if another tab has changed it.
fn check_in() -> Bool { save_move(@game) }

// Saves a move and then shows it. If another tab has changed this moon meanwhile, it takes up that
// tab's game instead, and returns false. The game changes last, since `change` may be the first to
// hear of that tab, and `follow_other_tab` would take an unsaved move for a difference.
fn save_move(take next: Game) -> Bool {
  before = @game
  is_made = @saved.change(book => book.write_move(before, next))
  if not is_made { follow_other_tab() } else if next != @game { set_game_and_clear_message(next) }
  is_made
}

// Each tab keeps to its own moon, but takes up what another tab has done to that one.
fn follow_other_tab() {
  theirs = @logbook.resume(@game.moon.number)
  if theirs != @game { resume_and_empty_undo(theirs) }
}

// Takes up a game that has come from the logbook, and so saves nothing.
fn resume_and_empty_undo(take resumed: Game) {
  chisel.put_down()
  @history.clear()
  set_game_and_clear_message(resumed)
}

// The game changes only here, so a message can't outlast the game that it's about.
fn set_game_and_clear_message(take next: Game) {
  @game = next
  message.clear()
}
