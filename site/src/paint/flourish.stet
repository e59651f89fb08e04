// Brief animations on the stage.
import browser
import random
import ../rules/bearing
import ../rules/shape { Cut, Shape }
import ./color
import ./ink { Pen }
import ./marks
import ./stage { Stage }
import ./stone

pub type Kind = offcut(before: Shape, blade: Cut) | ripples(count: Int)

// The progress runs from 0 to 1.
pub data Flourish { kind: Kind, progress: F64 = 0.0 }

pub fn paint(pen: Pen, stage: Stage, flourish: Flourish) {
  // Things set off quickly, and slow down as they fade.
  travel = 1.0 - (1.0 - flourish.progress).powi(3)
  pen.save()
  pen.global_alpha = 1.0 - flourish.progress
  match flourish.kind {
    :offcut(before, blade) => {
      paint_sparks(pen, stage, blade, travel)
      paint_offcut(pen, stage, before, blade, travel)
    }
    :ripples(count) => for i in 0..count {
      radius = stage.radius() * (1.0 + travel * 1.2 / F64(i + 1))
      ink.ring(pen, stage.center(), radius, color.of(:fits).css(), width: 3.0 - 2.0 * travel)
    }
  }

  pen.restore()
}

// The old stone is painted again, but only beyond the blade, and drifting away.
fn paint_offcut(pen: Pen, stage: Stage, before: Shape, blade: Cut, travel: F64) {
  drift = bearing.toward(F64(blade.facing) + stage.turn, distance: 0.5 * travel * stage.radius())
  pen.translate(drift.x, drift.y)
  ink.trace_path(pen, marks.beyond(stage, blade))
  pen.clip()
  stone.paint_slab(pen, stage, before)
}

fn paint_sparks(pen: Pen, stage: Stage, blade: Cut, travel: F64) {
  var rng = random.new(blade.facing)
  for _ in 0..36 {
    along = bearing.toward(F64(blade.facing + 90), distance: F64(rng.between(-6000, 6000)))
    heading = F64(blade.facing + rng.between(-60, 60))
    flight = bearing.toward(heading, distance: travel * F64(rng.between(1000, 8000)))
    ink.disc(
      pen,
      stage.place(blade.foot() + along + flight),
      0.6 + 1.4 * rng.float(),
      color.sunlight.css(),
    )
  }
}
