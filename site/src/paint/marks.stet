// What's drawn over the stone to work on it: the handles of its slices, and the blade.
import browser
import ../rules/bearing { Point }
import ../rules/shape { Cut, Shape }
import ./color
import ./ink { Pen }
import ./stage { Stage }

// A cut's line, from a little outside the blank to a little outside it again.
fn line_of(stage: Stage, cut: Cut) -> List<Point> {
  half = ((1.1 * F64(shape.radius)).powi(2) - F64(cut.reach).powi(2)).sqrt()
  along = bearing.toward(F64(cut.facing + 90), distance: half)
  [stage.place(cut.foot() - along), stage.place(cut.foot() + along)]
}

pub fn paint_handle(pen: Pen, stage: Stage, cut: Cut, is_active: Bool) {
  at = stage.place(cut.foot())
  size = if is_active { 9.0 } else { 6.5 }
  ink.line(pen, line_of(stage, cut), color.starlight.css(opacity: 0.2))
  ink.disc(pen, at, size + 2.5, color.space.css(opacity: 0.8))
  ink.disc(pen, at, size, "white")
}

pub fn paint_blade(pen: Pen, stage: Stage, blade: Cut, is_cutting: Bool) {
  if blade.reach == shape.radius { return }
  edge = line_of(stage, blade)
  if is_cutting {
    ink.line(pen, edge, color.starlight.css(opacity: 0.18), width: 8.0)
  }

  ink.line(pen, edge, "white", width: 1.75, dash: if is_cutting { 0.0 } else { 5.0 })
}

// A box that holds all that a cut takes off.
pub fn beyond(stage: Stage, cut: Cut) -> List<Point> {
  edge = line_of(stage, cut)
  outward = bearing.toward(F64(cut.facing) + stage.turn, distance: stage.radius())
  edge + [edge[1] + outward, edge[0] + outward]
}

// Darkens the part of the stone that the blade would take off.
pub fn paint_waste(pen: Pen, stage: Stage, model: Shape, blade: Cut) {
  pen.save()
  ink.trace_path(pen, stage.outline(model))
  pen.clip()
  ink.polygon(pen, beyond(stage, blade), color.space.css(opacity: 0.55))
  pen.restore()
}

// A true face, with a ring where a slice's handle would go to match it.
pub fn paint_echo(pen: Pen, stage: Stage, face: Cut) {
  ink.line(pen, line_of(stage, face), color.truth.css(opacity: 0.18), width: 9.0)
  ink.line(pen, line_of(stage, face), color.truth.css(), width: 1.5)
  ink.ring(pen, stage.place(face.foot()), 12.0, color.truth.css(), width: 2.5)
  ink.disc(pen, stage.place(face.foot()), 3.0, color.truth.css())
}

pub fn paint_rival(pen: Pen, stage: Stage, rival: Shape) {
  corners = stage.outline(rival)
  ink.dotted_line(pen, corners + corners[..1], color.rival.css())
}

pub fn paint_truth(pen: Pen, stage: Stage, outline: [Point]) {
  ink.trace_path(pen, outline.map(corner => stage.place(corner)))
  pen.close_path()
  ink.stroke_path(pen, color.truth.css(opacity: 0.2), 10.0, 0.0)
  ink.stroke_path(pen, color.truth.css(), 2.5, 0.0)
}
