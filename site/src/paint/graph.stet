// A night's graph: the telescope's readings, and the model's curve over them.
import browser
import ../rules/bearing { Point }
import ../rules/light { View }
import ../rules/record { Reading }
import ../rules/shape { Shape }
import ../rules/span { Column }
import ./color { Color }
import ./ink { Pen }
import ./plot { Plot, Range, first_degree, left_gutter }

pub data Graph {
  columns: List<Column>,
  range: Range,
  model: Shape,
  curve: List<Int>,
  // The curve that the model would have if the chisel cut where it's aimed.
  ghost_curve: List<Int>?,
  // The curve of the kept stone that's being compared with the model.
  rival_curve: List<Int>?,
  pointed: Reading?,
  held: Reading?,
  turn: F64,
  // The moment that's on the stage, if it's from this night.
  watched: View?,
}

pub fn paint(pen: Pen, size: Point, graph: Graph) {
  frame = Plot { size, range: graph.range }
  paint_axes(pen, frame)
  for column in graph.columns {
    is_held = column.reading == graph.held
    if is_held or column.reading == graph.pointed { paint_column(pen, frame, column, is_held) }
    paint_reading(pen, frame, column, graph.model)
  }

  paint_curve(
    frame,
    graph.curve,
    color.sunlight,
    (points, shade) => ink.line(pen, points, shade, width: 2.25),
  )
  if graph.rival_curve is some(rival) {
    paint_curve(frame, rival, color.rival, (points, shade) => ink.dotted_line(pen, points, shade))
  }

  if graph.ghost_curve is some(ghost) {
    paint_curve(
      frame,
      ghost,
      color.starlight,
      (points, shade) => ink.line(pen, points, shade, width: 1.5, dash: 4.0),
    )
  }

  // For most of a turn, the second of these is off the canvas.
  turn = (graph.turn - first_degree).floor_mod(360.0) + first_degree
  for degrees in [turn, turn + 360.0] { paint_playhead(pen, frame, graph, degrees) }
}

fn paint_axes(pen: Pen, plot: Plot) {
  (faint, lettering) = (color.starlight.css(opacity: 0.07), color.starlight.css(opacity: 0.6))
  for percent in plot.labeled_percents() {
    y = plot.y_of_percent(percent)
    ink.line(pen, [Point { x: left_gutter, y }, Point { x: plot.size.x, y }], faint)
    ink.label(pen, "{percent}%", Point { x: left_gutter - 6.0, y }, lettering, align: :right)
  }

  for degrees in 0..=span.last_degree by 90 {
    x = plot.x(F64(degrees))
    ink.line(pen, [Point { x, y: 0.0 }, Point { x, y: plot.bottom() }], faint)
    ink.label(pen, "{degrees}°", Point { x, y: plot.bottom() + 10.0 }, lettering)
  }
}

fn paint_column(pen: Pen, plot: Plot, column: Column, is_held: Bool) {
  left = plot.x(F64(column.degrees)) - plot.column_width() / 2.0
  pen.begin_path()
  pen.round_rect(left, 1.0, plot.column_width(), plot.bottom() - 1.0, 4.0)
  pen.fill_style = color.starlight.css(opacity: 0.09)
  pen.fill()
  if is_held {
    ink.stroke_path(pen, color.starlight.css(opacity: 0.7), 1.0, 0.0)
  }
}

// A reading is a bar as tall as its margin. If the model misses the bar, a stalk leads from it to
// the curve, and its mark is an arrowhead that points the way that the curve has to go.
fn paint_reading(pen: Pen, plot: Plot, column: Column, model: Shape) {
  reading = column.reading
  verdict = reading.judge(model)
  tint = color.of(verdict)
  middle = plot.place(column.degrees, reading.brightness)
  top = plot.y(reading.brightness + reading.margin)
  bottom = plot.y(reading.brightness - reading.margin)
  half = min(plot.column_width() * 0.3, 6.0)

  pen.begin_path()
  pen.round_rect(middle.x - half, top, 2.0 * half, bottom - top, 2.0)
  pen.fill_style = tint.css(opacity: 0.3)
  pen.fill()
  if verdict == :fits { return ink.disc(pen, middle, half * 0.55, tint.css()) }

  modeled = plot.place(column.degrees, light.brightness(model, reading.view))
  ink.line(pen, [middle, modeled], tint.css(opacity: 0.45))
  tip = Point { x: 0.0, y: if verdict == :too_bright { half } else { -half } } * 0.75
  wing = Point { x: half * 0.8, y: 0.0 }
  ink.polygon(pen, [middle + tip, middle - tip + wing, middle - tip - wing], tint.css())
}

// What's beyond the range is faint, or it would pass for a stretch that's really flat.
fn paint_curve(plot: Plot, curve: [Int], tint: Color, draw: fn([Point], Str)) {
  for stretch in plot.stretches(span.samples(curve)) {
    draw(stretch.points, tint.css(opacity: if stretch.is_beyond { 0.3 } else { 1.0 }))
  }
}

// Marks how far the model has turned, and how bright it is there.
fn paint_playhead(pen: Pen, plot: Plot, graph: Graph, degrees: F64) {
  x = plot.x(degrees)
  shade = color.sunlight.css(opacity: if graph.watched is none { 0.14 } else { 0.4 })
  ink.line(pen, [Point { x, y: 0.0 }, Point { x, y: plot.bottom() }], shade)
  if graph.watched is some(moment) {
    spot = Point { x, y: plot.y(light.brightness(graph.model, moment)) }
    ink.glow(pen, spot, 20.0, color.sunlight, 0.8)
    ink.disc(pen, spot, 3.5, "white")
  }
}
