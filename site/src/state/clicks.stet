// Tells a double click from two strokes. The browser's own event won't do, since not every
// phone sends it, and it doesn't say what was under the first click.
import ../rules/bearing { Point }
import ../rules/shape { Cut }
import ./hand
import ./play { Checkpoint }

// In milliseconds. A click lasts no longer than this, and a second one begins within it too.
const click_time = 500.0

// A press on a slice's handle, or on bare stone if that's none, and how things stood before it.
type Press { pixel: Point, time: F64, slice: Cut?, before: Checkpoint }

// A press that's been let go. After any slip, its blade was at `left_at`.
pub type Click { press: Press, left_at: Cut }

// What a press turns out to have been, once it's let go. One that lasted too long counts as a drag.
// A double click on a handle has the slice, and the stone, as they were before its first click.
pub type Gesture =
  | drag
  | single(Click)
  | double_on_bare_stone
  | double_on_handle(slice: Cut, before: Checkpoint)

// The press that's under way, for as long as it could be a click.
var pressing: Press? = none

// The click before it, for as long as the two could be a double click.
var first_click: Click? = none

// Takes the slice whose handle is under the pointer, and returns the one that the press grips.
pub fn press(event: PointerEvent, under: Cut?) -> Cut? {
  if @first_click is some(first) and not first.pairs_with(event, under) { @first_click = none }

  // A second press stays on the first one's handle, even if the stone has spun that away.
  slice = if @first_click is some(first) and first.is_on_handle() { first.left_at } else { under }
  @pressing = Press {
    pixel: hand.pixel_of(event),
    time: event.time_stamp,
    slice,
    before: play.checkpoint(),
  }

  slice
}

pub fn move(event: PointerEvent) {
  if @pressing is some(it) and not it.is_still_a_click(event) { @pressing = none }
}

pub fn release(event: PointerEvent, blade: Cut) -> Gesture {
  (latest, earlier) = (@pressing.take(), @first_click.take())
  ended = latest else return :drag
  if not ended.is_still_a_click(event) { return :drag }
  first = earlier else return :single(Click { press: ended, left_at: blade })
  match first.press.slice {
    some(slice) => :double_on_handle(slice, first.press.before)
    none => :double_on_bare_stone
  }
}

// Once a single click has made its cut, it can begin a double click. But if the cut was dropped for
// another tab's work, a double click on a handle would take that work back.
pub fn remember(take click: Click, is_made: Bool) {
  if is_made or not click.is_on_handle() { @first_click = click }
}

pub fn forget() {
  @pressing = none
  @first_click = none
}

// A second press comes soon, and either beside the first or on the handle that the first one left.
fn Click.pairs_with(self, event: PointerEvent, under: Cut?) -> Bool {
  @press.is_recent(event) and (@press.is_within(hand.of(event).grip, event) or under == @left_at)
}

fn Click.is_on_handle(self) -> Bool { @press.slice is not none }

fn Press.is_still_a_click(self, event: PointerEvent) -> Bool {
  @is_recent(event) and @is_within(hand.of(event).slip, event)
}

fn Press.is_recent(self, event: PointerEvent) -> Bool { event.time_stamp - @time <= click_time }

fn Press.is_within(self, pixels: F64, event: PointerEvent) -> Bool {
  (hand.pixel_of(event) - @pixel).length() <= pixels
}
