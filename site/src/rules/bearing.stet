// Directions in the plane. They're whole degrees, so whether a facet faces something never comes
// down to how a float was rounded.
import vectors { Vec2 }

// A position, with y pointing down as it does on a screen.
pub type Point = Vec2<F64>

// Degrees clockwise from straight up.
pub type Bearing = Int where 0 <= it < 360

pub fn wrap(degrees: Int) -> Bearing { degrees.floor_mod(360) }

// The angle between two bearings, the short way round.
pub fn gap(a: Bearing, b: Bearing) -> Int {
  claim 0 <= result <= 180
  claim wrap(a + result) == b or wrap(b + result) == a

  apart = (a - b).abs()
  min(apart, 360 - apart)
}

// The point that's `distance` from the origin. The degrees needn't be whole, for drawing's sake.
pub fn toward(degrees: F64, distance: F64 = 1.0) -> Point {
  angle = degrees.to_radians()
  Point { x: angle.sin(), y: -angle.cos() } * distance
}

// The whole bearing that's nearest to a point's.
pub fn of(point: Point) -> Bearing {
  wrap(point.x.atan2(-point.y).to_degrees().round().to_int_clamped(-180, 180))
}

expect gap(350, 10) == 20 and gap(10, 350) == 20 and gap(90, 270) == 180
expect of(Point { x: 0.0, y: -5.0 }) == 0 and of(Point { x: -5.0, y: 0.0 }) == 270

test "a point toward a bearing has that bearing" (bearing: Bearing) {
  expect of(toward(F64(bearing), distance: 7.0)) == bearing
}
