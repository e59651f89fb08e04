// What a pointer's event says of the hand behind it.
import ../rules/bearing { Point }

// In pixels, `grip` is how near it has to come to a handle, and `slip` is how far it can move
// during a click.
pub table Hand | grip: F64 | slip: F64 {
  mouse        | 15.0      | 4.0
  finger       | 26.0      | 10.0
}

pub fn of(event: PointerEvent) -> Hand {
  if event.touch { :finger } else { :mouse }
}

pub fn pixel_of(event: PointerEvent) -> Point { Point { x: event.x, y: event.y } }
