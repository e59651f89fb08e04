// A slow, plain stone to check the real one against. It's a polygon that each cut clips in turn,
// and it's lit with floats. It mustn't call shape, light or bearing, or it would share their
// mistakes.
import ./bearing { Point }
import ./light { View }
import ./record { Reading }
import ./shape { Cut }

fn heading(degrees: Int) -> Point {
  Point { x: F64(degrees).to_radians().sin(), y: -F64(degrees).to_radians().cos() }
}

// A corner that's on the line has to come out as 0, or a repeated cut would split its own edge.
fn beyond(corner: Point, degrees: Int, reach: Int) -> F64 {
  distance = corner.dot(heading(degrees)) - F64(reach)
  if distance.abs() < 0.000_001 { 0.0 } else { distance }
}

// Keeps the part of a polygon that's no more than `reach` toward `degrees`.
fn clip(polygon: [Point], degrees: Int, reach: Int) -> List<Point> {
  var kept = List<Point>()
  for i, from in polygon {
    to = polygon[(i + 1) % polygon.size]
    (from_beyond, to_beyond) = (beyond(from, degrees, reach), beyond(to, degrees, reach))
    if from_beyond <= 0.0 { kept.push(from) }
    if from_beyond * to_beyond < 0.0 {
      kept.push(from + (to - from) * (from_beyond / (from_beyond - to_beyond)))
    }
  }

  kept
}

// The corners in clockwise order.
pub fn carve(cuts: [Cut]) -> List<Point> {
  var polygon = List.filled_by(4, i => heading(90 * i) * 20_000.0)
  for degrees in 0..360 by 5 { polygon = clip(polygon, degrees, 10_000) }
  for cut in cuts {
    if cut.reach < 10_000 { polygon = clip(polygon, cut.facing, cut.reach) }
  }

  polygon
}

// The cuts that leave an edge on the polygon.
pub fn showing(cuts: [Cut]) -> List<Cut> {
  polygon = carve(cuts)
  cuts.filter(cut => {
    cut.reach < 10_000 and polygon.count(corner => beyond(corner, cut.facing, cut.reach) == 0.0) > 1
  })
}

// Turning the stone one way is the same as moving the sun and the telescope the other way.
pub fn brightness(polygon: [Point], view: View) -> Int {
  var total = 0.0
  for i, from in polygon {
    edge = polygon[(i + 1) % polygon.size] - from

    // Each is a cosine times the edge's length.
    outward = Point { x: edge.y, y: -edge.x }
    lit = outward.dot(heading(270 - view.turn))
    seen = outward.dot(heading(view.telescope - view.turn))
    if lit > 0.0 and seen > 0.0 { total += 2.0 * lit * seen / (lit + seen) }
  }

  (total * 10_000.0).round().to_int_clamped()
}

// A mark for each reading: `.` fits, `v` is too bright and `^` is too dim.
pub fn verdicts(cuts: [Cut], readings: [Reading]) -> Text {
  polygon = carve(cuts)
  marks = readings.map(reading => {
    excess = brightness(polygon, reading.view) - reading.brightness
    if excess > reading.margin { "v" } else if excess < -reading.margin { "^" } else { "." }
  })

  marks.join("")
}
