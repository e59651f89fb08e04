// The chisel. It makes a new slice or moves an old one, and the game only changes when it's let go.
import ../paint/stage { Stage }
import ../rules/bearing { Bearing, Point }
import ../rules/shape { Cut, Shape }
import ./clicks { Gesture }
import ./fanfare
import ./hand
import ./play

// How far an arrow key moves the blade in or out.
const key_depth = shape.radius / 100

// The chisel follows a pointer that's within this many of the blank's radii from the axle.
const bench_radii = 1.15

// The pointer is none for a stroke that the keyboard makes. `offset` leads from the pointer to the
// blade, so that a handle doesn't jump when it's gripped.
pub data Stroke { blade: Cut, replaces: Cut?, pointer: Int?, offset: Point = Point.zero() }

pub type Pose = away | aiming(Cut) | over_handle(Cut) | cutting(Stroke)

pub var pose = Pose.away

// The model as it would be if the chisel cut now.
pub live trial: Shape? = match @pose {
  :aiming(blade) => shape.carve(cuts_with(blade, none))
  :cutting(stroke) => shape.carve(cuts_with(stroke.blade, stroke.replaces))
  else => none
}

// During a stroke, the whole page shows its result. Before one, that's only a ghost on the graphs.
pub live shown_model = if @pose is :cutting(_) {
  @trial else play.game.model
} else {
  play.game.model
}

// How many other slices the stroke would take with it.
pub live cutting_away = if @pose is :cutting(stroke) {
  play.game.model.count_cut_away(cuts_with(stroke.blade, stroke.replaces), @shown_model)
} else {
  0
}

pub live ghost: Shape? = if @pose is :aiming(_) and @trial != play.game.model {
  @trial
} else {
  none
}

fn cuts_with(blade: Cut, replaces: Cut?) -> List<Cut> {
  play.game.model.cuts().filter(cut => cut != replaces) + [blade]
}

// Every change of the stone comes here, so no double click reaches back past one.
pub fn put_down() {
  @pose = :away
  clicks.forget()
}

// A button that's let go in another window may never be reported.
task put_down_on_blur {
  loop {
    await Window.wait_for(["blur"])
    put_down()
  }
}

pub fn press(event: PointerEvent, stage: Stage) {
  if event.button != 0 { return }
  put_down_keys()
  if is_another_cutting(event) { return }
  point = point_under(event, stage)
  handle = clicks.press(event, handle_under(event, stage))
  @pose = :cutting(match handle {
    some(cut) => Stroke { blade: cut, replaces: cut, pointer: event.id, offset: cut.foot() - point }
    none => Stroke { blade: Cut.through(point), replaces: none, pointer: event.id }
  })
}

pub fn move(event: PointerEvent, stage: Stage) {
  if is_another_cutting(event) { return }
  clicks.move(event)
  if edit @pose is :cutting(stroke) {
    stroke.blade = Cut.through(point_under(event, stage) + stroke.offset)
  } else {
    hover(event, stage)
  }
}

pub fn release(event: PointerEvent, stage: Stage) {
  if is_another_cutting(event) { return }
  if @pose is :cutting(stroke) { finish(clicks.release(event, stroke.blade)) }
  hover(event, stage)
}

// A single click is a stroke like any other. On bare stone, a second one adds nothing. On a handle,
// it takes back what the first did, and sends the slice across.
fn finish(take gesture: Gesture) {
  match gesture {
    :drag => strike()
    :single(click) => {
      is_made = strike()
      clicks.remember(click, is_made)
    }
    :double_on_bare_stone => put_down()
    :double_on_handle(slice, before) => if play.rewind(before) { play.send_across(slice) }
  }
}

// The pointer has left the stage. A stroke goes on, since the pointer is followed wherever it goes.
pub fn leave() {
  if @pose is not :cutting(_) { @pose = :away }
}

pub fn cancel(event: PointerEvent) {
  if not is_another_cutting(event) { put_down() }
}

// An arrow key begins a stroke near the top of the stage, and then steers it.
pub fn press_key(event: KeyEvent, turn: Bearing) {
  if event.ctrl or event.meta or event.alt { return }
  if @pose is :cutting(stroke) and stroke.pointer is not none { return }
  size = if event.shift { 10 } else { 1 }
  match event.key {
    "ArrowLeft" => steer(-size, 0, turn)
    "ArrowRight" => steer(size, 0, turn)
    "ArrowUp" => steer(0, size * key_depth, turn)
    "ArrowDown" => steer(0, -size * key_depth, turn)
    "Enter" => strike()
    "n" | "N" => grip_next()
    "Delete" | "Backspace" => remove_gripped()
    else => return
  }

  event.prevent_default()
}

pub fn put_down_keys() {
  if @pose is :cutting(stroke) and stroke.pointer is none { put_down() }
}

fn steer(degrees: Int, outward: Int, turn: Bearing) {
  if edit @pose is :cutting(stroke) {
    stroke.blade = stroke.blade.nudged(degrees, outward)
  } else {
    blade = Cut { facing: bearing.wrap(-turn), reach: shape.radius - 10 * key_depth }
    @pose = :cutting(Stroke { blade, replaces: none, pointer: none })
  }
}

fn gripped() -> Cut? {
  if @pose is :cutting(stroke) { stroke.replaces } else { none }
}

fn grip_next() {
  cuts = play.game.model.cuts()
  after = cuts.find_where(cut => cut == gripped()) else -1
  next = cuts.get(after + 1) else cuts.first() else return
  @pose = :cutting(Stroke { blade: next, replaces: next, pointer: none })
}

fn remove_gripped() {
  unwanted = gripped() else return
  play.recut_with_undo(play.game.model.cuts().filter(cut => cut != unwanted))
}

// The slice goes from where it lay before the stroke, wherever the blade has got to.
pub fn send_gripped_across() {
  if gripped() is some(slice) { play.send_across(slice) }
}

// Returns false if there's no stroke, or it was dropped for another tab's work.
fn strike() -> ignorable Bool {
  :cutting(stroke) = @pose else return false
  if @shown_model.cuts().has(stroke.blade) and @shown_model != play.game.model {
    fanfare.chip(play.game.model, stroke.blade)
  }

  play.recut_with_undo(cuts_with(stroke.blade, stroke.replaces))
}

fn hover(event: PointerEvent, stage: Stage) {
  point = point_under(event, stage)
  if event.touch or point.length() > bench_radii * F64(shape.radius) { return leave() }
  @pose = match handle_under(event, stage) {
    some(cut) => :over_handle(cut)
    none => :aiming(Cut.through(point))
  }
}

// Whether another pointer, or the keyboard, is in the middle of a stroke.
fn is_another_cutting(event: PointerEvent) -> Bool {
  @pose is :cutting(stroke) and stroke.pointer != event.id
}

fn point_under(event: PointerEvent, stage: Stage) -> Point {
  stage.point_under(hand.pixel_of(event))
}

fn handle_under(event: PointerEvent, stage: Stage) -> Cut? {
  point = point_under(event, stage)
  grip = hand.of(event).grip / stage.scale()
  near = play.game.model.cuts().filter(cut => (cut.foot() - point).length() <= grip)
  near.min_by(cut => (cut.foot() - point).length())
}
