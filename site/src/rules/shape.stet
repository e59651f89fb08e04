// A flat stone: the rounded blank, less whatever straight cuts have taken off it.
import json { Json }
import ./bearing { Bearing, Point }

// The blank's radius, which is the unit that every length here is a part of.
pub const radius = 10_000

// No cut comes nearer to the axle than this, so there's always some stone left to spin.
pub const core = 2_500

// The blank looks round, but it has a small facet at every fifth degree.
const rim_step = 5

pub type Reach = Int where core <= it <= radius
pub type Length = Int where 1 <= it <= 3 * radius

// A straight slice. It takes off all that lies more than `reach` from the axle, toward `facing`.
// One that reaches the full radius takes off nothing, not even the tip of a corner of the blank.
pub data Cut { facing: Bearing, reach: Reach }
pub Cut is Json

// The part of a cut's line that's on the stone's outline. It runs clockwise from `start` to `end`.
pub data Facet { cut: Cut, length: Length, start: Point, end: Point }

pub type Shape { pub readonly facets: List<Facet> }
  // The facets are in clockwise order, so none is there twice.
  claim @facets.strictly_sorted((a, b) => a.cut.facing < b.cut.facing)
  // A stone is saved as its cuts, so those alone have to decide it.
  claim identical(@facets, outline(cuts_among(@facets)))

// The point of the cut's line that's nearest to the axle.
pub fn Cut.foot(self) -> Point { bearing.toward(F64(@facing), distance: F64(@reach)) }

// The cut whose foot is nearest to a point. Beyond the rim, that's one which takes nothing off.
pub fn Cut.through(point: Point) -> Cut {
  Cut { facing: bearing.of(point), reach: point.length().round().to_int_clamped(core, radius) }
}

// The cut moved clockwise and outward, as far as the core and the rim allow.
pub fn Cut.nudged(self, degrees: Int, outward: Int) -> Cut {
  Cut { facing: bearing.wrap(@facing + degrees), reach: (@reach + outward).clamp(core, radius) }
}

// The cut that's as deep as this one, and straight across the stone from it.
pub fn Cut.opposite(self) -> Cut {
  claim bearing.gap(result.facing, @facing) == 180 and result.reach == @reach

  Cut { facing: bearing.wrap(@facing + 180), reach: @reach }
}

// A cut that's too slight to leave a facet could still shorten its neighbors. So the stone is
// carved again without it, and is then just what its own `cuts()` would make after a reload.
pub fn carve(cuts: [Cut]) -> Shape {
  claim every cut in result.cuts() { cuts.has(cut) }
  claim if cuts_among(outline(cuts)).size >= cuts.size { identical(result.facets, outline(cuts)) }

  facets = outline(cuts)
  showing = cuts_among(facets)
  if showing.size < cuts.size { return carve(showing) }

  proof pigeonhole(showing, cut => cut, cuts)
  proof same_cuts_make_the_same_outline(showing, cuts)
  Shape { facets }
}

pub proof fn own_cuts_make_the_same_stone(stone: Shape) {
  claim identical(carve(stone.cuts()), stone)
}

proof fn same_cuts_make_the_same_outline(a: [Cut], b: [Cut]) {
  require every cut in a { b.has(cut) }
  require every cut in b { a.has(cut) }

  claim identical(outline(a), outline(b))

  same_members_sorted(deepest_lines(a), deepest_lines(b), (x, y) => x.facing < y.facing)
}

pub fn blank() -> Shape { carve([]) }

// The cuts that show on the outline. One that missed the stone, or was itself cut away, isn't here.
pub fn Shape.cuts(self) -> List<Cut> {
  claim result.strictly_sorted((a, b) => a.facing < b.facing)

  cuts_among(@facets)
}

// The cuts that make this stone with its sides swapped.
pub fn Shape.swapped_cuts(self) -> List<Cut> { @cuts().map(cut => cut.opposite()) }

// The cuts that make this stone with one slice sent across, or none if it would cut nothing there.
pub fn Shape.cuts_sending(self, slice: Cut) -> List<Cut>? {
  across = slice.opposite()
  cuts = @cuts().filter(cut => cut != slice) + [across]
  if @cuts().has(across) or not carve(cuts).cuts().has(across) { return none }
  cuts
}

// How many slices are lost when this stone is carved again from `cuts`, which gives `after`. One
// that isn't among those cuts was moved or removed on purpose, and doesn't count.
pub fn Shape.count_cut_away(self, cuts: [Cut], after: Shape) -> Int {
  claim result == @cuts().count(cut => cuts.has(cut) and not after.cuts().has(cut))

  left = after.cuts()
  @cuts().count(cut => cuts.has(cut) and not left.has(cut))
}

// No slice goes missing untold: each is still there, was taken off on purpose, or is counted once.
pub proof fn every_slice_is_accounted_for(stone: Shape, cuts: [Cut]) {
  spec kept = stone.cuts().count(cut => carve(cuts).cuts().has(cut))
  spec taken_off = stone.cuts().count(cut => not cuts.has(cut))
  claim kept + taken_off + stone.count_cut_away(cuts, carve(cuts)) == stone.cuts().size
}

fn cuts_among(facets: [Facet]) -> List<Cut> {
  facets.map(facet => facet.cut).filter(cut => cut.reach < radius)
}

fn outline(cuts: [Cut]) -> List<Facet> {
  claim result.strictly_sorted((a, b) => a.cut.facing < b.cut.facing)
  claim every facet in result { is_deepest_line(facet.cut, cuts) }

  lines = deepest_lines(cuts)
  lines.filter_map(line => facet_on(line, lines))
}

// It's one of the cuts or of the rim's lines, and no cut that's parallel to it goes deeper.
spec fn is_deepest_line(line: Cut, cuts: [Cut]) -> Bool {
  (if line.reach < radius { cuts.has(line) } else { line.facing % rim_step == 0 })
    and every cut in cuts { cut.facing != line.facing or cut.reach >= line.reach }
}

// The rim's lines and the cuts in clockwise order, with only the deepest of those that are
// parallel.
fn deepest_lines(cuts: [Cut]) -> List<Cut> {
  claim result.strictly_sorted((a, b) => a.facing < b.facing)
  claim every line: Cut { result.has(line) == is_deepest_line(line, cuts) }

  var lines = List<Cut>()
  for facing in 0..360 {
    invariant every line: Cut {
      if line.facing < facing and is_deepest_line(line, cuts) { lines.has(line) }
    }

    var reach: Reach = radius
    for at, cut in cuts {
      invariant reach == radius or cuts.has(Cut { facing, reach })
      invariant every earlier in cuts[..at] { earlier.facing != facing or earlier.reach >= reach }

      if cut.facing == facing and cut.reach < reach { reach = cut.reach }
    }

    if reach < radius or facing % rim_step == 0 { lines.push(Cut { facing, reach }) }
  }

  lines
}

// What's left of a line once all the others have trimmed it.
fn facet_on(line: Cut, lines: [Cut]) -> Facet? {
  // These are distances along the line, clockwise from its foot.
  var from = -F64.infinity(), to = F64.infinity()
  for other in lines {
    degrees = bearing.wrap(other.facing - line.facing)
    if degrees == 0 or degrees == 180 { continue }
    angle = F64(degrees).to_radians()
    crossing = (F64(other.reach) - F64(line.reach) * angle.cos()) / angle.sin()
    if degrees < 180 { to = min(to, crossing) } else { from = max(from, crossing) }
  }

  length = try Length.of(try (to - from).round().to_int())
  along = bearing.toward(F64(line.facing + 90))
  Facet { cut: line, length, start: line.foot() + along * from, end: line.foot() + along * to }
}
