// A flat stone: the rounded blank, less whatever straight cuts have taken off it.
import json { Json }
import ./bearing { Bearing, Point }

// The blank's radius, which is the unit that every length here is a part of.
pub const radius = 10_000

// No cut comes nearer to the axle than this, so there's always some stone left to spin.
pub const core = 2_500

// The blank looks round, but it has a small facet at every fifth degree.
const rim_step = 5

pub type Reach = Int where core <= it <= radius
pub type Length = Int where 1 <= it <= 3 * radius

// A straight slice. It takes off all that lies more than `reach` from the axle, toward `facing`.
// One that reaches the full radius takes off nothing, not even the tip of a corner of the blank.
pub data Cut { facing: Bearing, reach: Reach }
pub Cut is Json

// The part of a cut's line that's on the stone's outline. It runs clockwise from `start` to `end`.
pub data Facet { cut: Cut, length: Length, start: Point, end: Point }

// The facets are in clockwise order.
pub type Shape { pub readonly facets: List<Facet> }

// The point of the cut's line that's nearest to the axle.
pub fn Cut.foot(self) -> Point { bearing.toward(F64(@facing), distance: F64(@reach)) }

// The cut whose foot is nearest to a point. Beyond the rim, that's one which takes nothing off.
pub fn Cut.through(point: Point) -> Cut {
  Cut { facing: bearing.of(point), reach: point.length().round().to_int_clamped(core, radius) }
}

// The cut moved clockwise and outward, as far as the core and the rim allow.
pub fn Cut.nudged(self, degrees: Int, outward: Int) -> Cut {
  Cut { facing: bearing.wrap(@facing + degrees), reach: (@reach + outward).clamp(core, radius) }
}

// A cut that's too slight to leave a facet could still shorten its neighbors. So the stone is
// carved again without it, and is then just what its own `cuts()` would make after a reload.
pub fn carve(cuts: [Cut]) -> Shape {
  lines = deepest_lines(cuts)
  stone = Shape { facets: lines.filter_map(line => facet_on(line, lines)) }
  showing = stone.cuts()
  if showing.size < cuts.size { carve(showing) } else { stone }
}

pub fn blank() -> Shape { carve([]) }

// The cuts that show on the outline. One that missed the stone, or was itself cut away, isn't here.
pub fn Shape.cuts(self) -> List<Cut> {
  @facets.map(facet => facet.cut).filter(cut => cut.reach < radius)
}

// The rim's lines and the cuts in clockwise order, with only the deepest of those that are
// parallel.
fn deepest_lines(cuts: [Cut]) -> List<Cut> {
  var lines = List<Cut>()
  for facing in 0..360 {
    var reach: Reach = radius
    for cut in cuts {
      if cut.facing == facing and cut.reach < reach { reach = cut.reach }
    }

    if reach < radius or facing % rim_step == 0 { lines.push(Cut { facing, reach }) }
  }

  lines
}

// What's left of a line once all the others have trimmed it.
fn facet_on(line: Cut, lines: [Cut]) -> Facet? {
  // These are distances along the line, clockwise from its foot.
  var from = -F64.infinity(), to = F64.infinity()
  for other in lines {
    degrees = bearing.wrap(other.facing - line.facing)
    if degrees == 0 or degrees == 180 { continue }
    angle = F64(degrees).to_radians()
    crossing = (F64(other.reach) - F64(line.reach) * angle.cos()) / angle.sin()
    if degrees < 180 { to = min(to, crossing) } else { from = max(from, crossing) }
  }

  length = try Length.of(try (to - from).round().to_int())
  along = bearing.toward(F64(line.facing + 90))
  Facet { cut: line, length, start: line.foot() + along * from, end: line.foot() + along * to }
}
