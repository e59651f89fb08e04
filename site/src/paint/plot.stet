// Where things are on a night's graph.
import ../rules/bearing { Point }
import ../rules/light
import ../rules/record { Reading }
import ../rules/shape
import ../rules/span

// These are in pixels. The gutters hold the axes' labels.
pub const left_gutter = 38.0
const bottom_gutter = 18.0
const label_height = 12.0

// Each reading stands in the middle of a column of its own, so the graph begins half a column
// before 0° and ends half a column after 390°.
const column_degrees = F64(record.degrees_between_readings)
pub const first_degree = -column_degrees / 2.0
const degrees_across = column_degrees * F64(span.column_count)

// The brightnesses at the bottom and the top of a graph.
pub data Range { low: F64, high: F64 }

pub data Plot { size: Point, range: Range }

// It has room for every margin and for the uncut blank, and doesn't change as the model is cut.
pub fn range_for(readings: [Reading]) -> Range {
  blank = shape.blank()
  var low = F64.infinity(), high = 0.0
  for reading in readings {
    uncut = light.brightness(blank, reading.view)
    low = min(low, F64(min(reading.brightness - reading.margin, uncut)))
    high = max(high, F64(max(reading.brightness + reading.margin, uncut)))
  }

  spare = (high - low) * 0.1
  Range { low: low - spare, high: high + spare }
}

pub fn Plot.bottom(self) -> F64 { @size.y - bottom_gutter }

pub fn Plot.column_width(self) -> F64 { @x(column_degrees) - @x(0.0) }

pub fn Plot.x(self, degrees: F64) -> F64 {
  left_gutter + (degrees - first_degree) / degrees_across * (@size.x - left_gutter)
}

// The column that a pixel is in, or is nearest to.
pub fn column_at(x: F64, width: F64) -> Int {
  share = (x - left_gutter) / (width - left_gutter)
  (share * F64(span.column_count)).floor().to_int_clamped(0, span.column_count - 1)
}

// A model that's far too dim or bright runs along the edge, where it can still be seen.
pub fn Plot.y(self, brightness: Int) -> F64 { @within_edges(@true_y(brightness)) }

fn Plot.true_y(self, brightness: Int) -> F64 {
  @bottom() * (1.0 - (F64(brightness) - @range.low) / (@range.high - @range.low))
}

fn Plot.top_edge(self) -> F64 { 0.01 * @bottom() }

fn Plot.bottom_edge(self) -> F64 { 0.99 * @bottom() }

fn Plot.within_edges(self, y: F64) -> F64 { min(max(y, @top_edge()), @bottom_edge()) }

pub fn Plot.place(self, degrees: Int, brightness: Int) -> Point {
  Point { x: @x(F64(degrees)), y: @y(brightness) }
}

// The percentages of brightness that get a label. They're round ones if two of those are in view
// and clear of each other, and otherwise they're the least and the greatest that are in view.
pub fn Plot.labeled_percents(self) -> List<Int> {
  // A label needs room for its letters, and mustn't stand beyond where a curve can go.
  (highest, lowest) = (max(6.0, @top_edge()), min(@bottom() - 4.0, @bottom_edge()))
  in_view = List
    .filled_by(151, percent => Int(percent))
    .filter(percent => { highest < @y_of_percent(percent) < lowest })

  is_wide = @range.high - @range.low > 0.45 * F64(light.full)
  for step in [if is_wide { 25 } else { 10 }, 20, 10, 5] {
    round = in_view.filter(percent => percent % step == 0)
    if round.size >= 2 and @y_of_percent(round[0]) - @y_of_percent(round[1]) >= label_height {
      return round
    }
  }

  in_view.filter(percent => percent == in_view.first() or percent == in_view.last())
}

// Unlike a curve, a label is never moved to the edge.
pub fn Plot.y_of_percent(self, percent: Int) -> F64 { @true_y(light.full * percent / 100) }

// A part of a curve that's all within the graph's range, or all beyond it and along an edge.
pub data Stretch { points: List<Point>, is_beyond: Bool }

// Splits a curve wherever it crosses an edge. Each sample is a turn and a brightness.
pub fn Plot.stretches(self, samples: [(Int, Int)]) -> List<Stretch> {
  points =
    @with_crossings(samples.map(((turn, level)) => Point { x: @x(F64(turn)), y: @true_y(level) }))
  drawn = points.map(point => Point { ..point, y: @within_edges(point.y) })
  var found = List<Stretch>()
  for i in 1..points.size {
    middle = (points[i - 1].y + points[i].y) / 2.0
    is_beyond = middle != @within_edges(middle)
    if found.last()?.is_beyond != is_beyond {
      found.push(Stretch { points: [drawn[i - 1]], is_beyond })
    }

    found[found.size - 1].points.push(drawn[i])
  }

  found
}

// Adds a point wherever the line through these crosses an edge.
fn Plot.with_crossings(self, points: [Point]) -> List<Point> {
  var crossings = List<Point>()
  for i in 1..points.size {
    (from, to) = (points[i - 1], points[i])
    for y in [@top_edge(), @bottom_edge()] {
      if min(from.y, to.y) < y < max(from.y, to.y) {
        crossings.push(Point { x: from.x + (to.x - from.x) * (y - from.y) / (to.y - from.y), y })
      }
    }
  }

  (points + crossings).sorted_by(point => point.x)
}

test "a plot runs from half a column before 0°, and is brighter toward the top" {
  plot = Plot { size: Point { x: 848.0, y: 118.0 }, range: Range { low: 100.0, high: 500.0 } }
  expect plot.place(0, 200) == Point { x: 53.0, y: 75.0 }
  expect plot.x(345.0).is_near(743.0, 0.001) and plot.y(9000).is_near(1.0, 0.001)
  expect plot.x(397.5).is_near(848.0, 0.001)
}

test "a curve is split just where it leaves the range, even if it leaps from edge to edge" {
  // A degree is two pixels wide. The edges are at 1 and 99, which are brightnesses of 99 and 1.
  plot = Plot { size: Point { x: 848.0, y: 118.0 }, range: Range { low: 0.0, high: 100.0 } }
  parts = plot.stretches([(0, 50), (10, 50), (20, -48), (30, -48), (50, 148)]).map(part => {
    (part.is_beyond, part.points.map(point => "{point.x.round()},{point.y.round()}").join(" "))
  })

  expect parts == [
    (false, "53,50 73,50 83,99"),
    (true, "83,99 93,99 113,99 123,99"),
    (false, "123,99 143,1"),
    (true, "143,1 153,1"),
  ]
}
