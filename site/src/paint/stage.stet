// Where things are on the big canvas. The stone spins in its middle, and the sky stays still.
import ../rules/bearing { Point }
import ../rules/shape { Shape }

// The size is in pixels, and the turn is in degrees clockwise.
pub data Stage { size: Point, turn: F64 }

pub fn Stage.center(self) -> Point { @size / 2.0 }

// The blank's radius in pixels, which leaves room round it for the telescope.
pub fn Stage.radius(self) -> F64 { min(0.31 * @size.x, 0.35 * @size.y) }

// How many pixels one of the stone's units takes.
pub fn Stage.scale(self) -> F64 { @radius() / F64(shape.radius) }

// Where a point of the stone is on the canvas.
pub fn Stage.place(self, point: Point) -> Point { @center() + turned(point, @turn) * @scale() }

// The point of the stone that's under a pixel.
pub fn Stage.point_under(self, pixel: Point) -> Point {
  turned(pixel - @center(), -@turn) / @scale()
}

// A place in the sky, so many of the blank's radii from the axle.
pub fn Stage.in_sky(self, degrees: Int, radii: F64) -> Point {
  @center() + bearing.toward(F64(degrees), distance: radii * @radius())
}

pub fn Stage.outline(self, stone: Shape) -> List<Point> {
  stone.facets.map(facet => @place(facet.start))
}

fn turned(point: Point, degrees: F64) -> Point {
  angle = degrees.to_radians()
  point.rotate(Point { x: angle.cos(), y: angle.sin() })
}

test "a quarter turn takes the top of the stone to the right, and a pixel leads back to it" {
  stage = Stage { size: Point { x: 600.0, y: 400.0 }, turn: 90.0 }
  (top, pixel) = (Point { x: 0.0, y: -10_000.0 }, Point { x: 440.0, y: 200.0 })
  expect (stage.place(top) - pixel).length() < 0.001
  expect (stage.point_under(pixel) - top).length() < 0.001
}
