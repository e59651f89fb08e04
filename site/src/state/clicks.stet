// Tells a double click from two strokes. The browser's own event won't do, since not every
// phone sends it, and it doesn't say what was under the first click.
import ../rules/bearing { Point }
import ../rules/shape { Cut }
import ./play { Checkpoint }

// In milliseconds. A click lasts no longer than this, and a second one begins within it too.
const click_time = 500.0

// How far a pointer can slip during a click, in pixels.
const mouse_slip = 4.0
const finger_slip = 10.0

// A press on a slice's handle, or on bare stone if that's none, and how things stood before it.
pub data Press { pixel: Point, time: F64, slice: Cut?, before: Checkpoint }

// A press that's been let go. After any slip, its blade was at `left_at`.
pub data Click { press: Press, left_at: Cut }

pub fn pixel_of(event: PointerEvent) -> Point { Point { x: event.x, y: event.y } }

pub fn Press.is_still_a_click(self, event: PointerEvent) -> Bool {
  @is_recent(event) and @is_within(if event.touch { finger_slip } else { mouse_slip }, event)
}

pub fn Press.is_recent(self, event: PointerEvent) -> Bool { event.time_stamp - @time <= click_time }

pub fn Press.is_within(self, pixels: F64, event: PointerEvent) -> Bool {
  (pixel_of(event) - @pixel).length() <= pixels
}
