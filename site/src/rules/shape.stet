// A flat stone: the rounded blank, less whatever straight cuts have taken off it.
import json { Json }
import ./bearing { Bearing, Point }

// The blank's radius, which is the unit that every length here is a part of.
pub const radius = 10_000

// No cut comes nearer to the axle than this, so there's always some stone left to spin.
pub const core = 2_500

// The blank looks round, but it has a small facet at every fifth degree.
const rim_step = 5

pub type Reach = Int where core <= it <= radius
pub type Length = Int where 1 <= it <= 3 * radius

// A straight slice. It takes off all that lies more than `reach` from the axle, toward `facing`.
// One that reaches the full radius takes off nothing, not even the tip of a corner of the blank.
pub data Cut { facing: Bearing, reach: Reach }
pub Cut is Json

// The part of a cut's line that's on the stone's outline. It runs clockwise from `start` to `end`.
pub data Facet { cut: Cut, length: Length, start: Point, end: Point }

pub type Shape { pub readonly facets: List<Facet> }
  // The facets are in clockwise order, so none is there twice.
  claim @facets.strictly_sorted((a, b) => a.cut.facing < b.cut.facing)
  // A stone is saved as its cuts, so those alone have to decide it.
  claim identical(@facets, outline(cuts_among(@facets)))

// The point of the cut's line that's nearest to the axle.
pub fn Cut.foot(self) -> Point { bearing.toward(F64(@facing), distance: F64(@reach)) }

// The cut whose foot is nearest to a point. Beyond the rim, that's one which takes nothing off.
pub fn Cut.through(point: Point) -> Cut {
  Cut { facing: bearing.of(point), reach: point.length().round().to_int_clamped(core, radius) }
}

// The cut moved clockwise and outward, as far as the core and the rim allow.
pub fn Cut.nudged(self, degrees: Int, outward: Int) -> Cut {
  Cut { facing: bearing.wrap(@facing + degrees), reach: (@reach + outward).clamp(core, radius) }
}

// The cut that's as deep as this one, and straight across the stone from it.
pub fn Cut.opposite(self) -> Cut {
  claim bearing.gap(result.facing, @facing) == 180 and result.reach == @reach

  Cut { facing: bearing.wrap(@facing + 180), reach: @reach }
}

// A cut that's too slight to leave a facet could still shorten its neighbors. So the stone is
// carved again without it, and is then just what its own `cuts()` would make after a reload.
pub fn carve(cuts: [Cut]) -> Shape {
  claim every cut in result.cuts() { cuts.has(cut) }
  claim if cuts_among(outline(cuts)).size >= cuts.size { identical(result.facets, outline(cuts)) }

  facets = outline(cuts)
  showing = cuts_among(facets)
  if showing.size < cuts.size { return carve(showing) }

  proof pigeonhole(showing, cut => cut, cuts)
  proof same_cuts_make_the_same_outline(showing, cuts)
  Shape { facets }
}

pub proof fn own_cuts_make_the_same_stone(stone: Shape) {
  claim identical(carve(stone.cuts()), stone)
}

proof fn same_cuts_make_the_same_outline(a: [Cut], b: [Cut]) {
  require every cut in a { b.has(cut) }
  require every cut in b { a.has(cut) }

  claim identical(outline(a), outline(b))

  same_members_sorted(deepest_lines(a), deepest_lines(b), (x, y) => x.facing < y.facing)
}

pub fn blank() -> Shape { carve([]) }

// The cuts that show on the outline. One that missed the stone, or was itself cut away, isn't here.
pub fn Shape.cuts(self) -> List<Cut> {
  claim result.strictly_sorted((a, b) => a.facing < b.facing)

  cuts_among(@facets)
}

// The cuts that make this stone with its sides swapped.
pub fn Shape.swapped_cuts(self) -> List<Cut> { @cuts().map(cut => cut.opposite()) }

// The cuts that make this stone with one slice sent across, or none if it would cut nothing there.
pub fn Shape.cuts_sending(self, slice: Cut) -> List<Cut>? {
  spec wanted = @cuts().filter(cut => cut != slice) + [slice.opposite()]
  claim if result is some(cuts) { cuts == wanted and carve(cuts).cuts().has(slice.opposite()) }
  claim if result is none {
    @cuts().has(slice.opposite()) or not carve(wanted).cuts().has(slice.opposite())
  }

  // A slice is never given up for nothing.
  claim if result is some(cuts) {
    any cut in carve(cuts).cuts() { not @cuts().has(cut) }
  }

  across = slice.opposite()
  cuts = @cuts().filter(cut => cut != slice) + [across]
  if @cuts().has(across) or not carve(cuts).cuts().has(across) { return none }
  cuts
}

// How many slices are lost when this stone is carved again from `cuts`, which gives `after`. One
// that isn't among those cuts was moved or removed on purpose, and doesn't count.
pub fn Shape.count_cut_away(self, cuts: [Cut], after: Shape) -> Int {
  claim result == @cuts().count(cut => cuts.has(cut) and not after.cuts().has(cut))

  left = after.cuts()
  @cuts().count(cut => cuts.has(cut) and not left.has(cut))
}

// No slice goes missing untold: each is still there, was taken off on purpose, or is counted once.
pub proof fn every_slice_is_accounted_for(stone: Shape, cuts: [Cut]) {
  spec kept = stone.cuts().count(cut => carve(cuts).cuts().has(cut))
  spec taken_off = stone.cuts().count(cut => not cuts.has(cut))
  claim kept + taken_off + stone.count_cut_away(cuts, carve(cuts)) == stone.cuts().size
}

// Not even a slice that only just leaves a facet is lost to rounding, and none is gained.
pub proof fn swapping_loses_no_slice(stone: Shape) {
  spec swapped = carve(stone.swapped_cuts())
  claim every cut: Cut { swapped.cuts().has(cut.opposite()) == stone.cuts().has(cut) }

  spec (cuts, opposites) = (stone.cuts(), stone.swapped_cuts())
  opposite_cuts_show_alike(cuts, opposites)
  prove cuts_among(outline(cuts)) == cuts

  // Every one of the opposites shows, so `carve` has none to drop.
  pigeonhole(opposites, cut => cut, cuts_among(outline(opposites)))
}

pub proof fn swapping_twice_makes_the_same_stone(stone: Shape) {
  spec swapped = carve(stone.swapped_cuts())
  claim identical(carve(swapped.swapped_cuts()), stone)

  spec back = carve(swapped.swapped_cuts())
  swapping_loses_no_slice(stone)
  swapping_loses_no_slice(swapped)
  prove every cut: Cut { back.cuts().has(cut) == stone.cuts().has(cut) }
  same_members_sorted(back.cuts(), stone.cuts(), (a, b) => a.facing < b.facing)
}

spec fn are_opposite(a: [Cut], b: [Cut]) -> Bool {
  (every cut in a { b.has(cut.opposite()) }) and (every cut in b { a.has(cut.opposite()) })
}

// The rim is the same after half a turn, so all the lines are opposite, and not just the cuts.
proof fn opposite_cuts_show_alike(a: [Cut], b: [Cut]) {
  require are_opposite(a, b)

  claim are_opposite(cuts_among(outline(a)), cuts_among(outline(b)))

  spec (lines, others) = (deepest_lines(a), deepest_lines(b))
  prove are_opposite(lines, others)
  prove every line in lines {
    (facet_on(line, lines) is none) == (facet_on(line.opposite(), others) is none)
  } by {
    opposite_lines_are_trimmed_alike(line, lines, others)
  }

  showing_cuts_are_trimmed_lines(a)
  showing_cuts_are_trimmed_lines(b)
  prove every cut: Cut { cut.opposite().opposite() == cut }
}

proof fn showing_cuts_are_trimmed_lines(cuts: [Cut]) {
  spec lines = deepest_lines(cuts)
  claim every cut: Cut {
    cuts_among(outline(cuts)).has(cut)
      == (cut.reach < radius and lines.has(cut) and facet_on(cut, lines) is not none)
  }
}

// The two lines are crossed at the very same distances, though in another order.
proof fn opposite_lines_are_trimmed_alike(line: Cut, a: [Cut], b: [Cut]) {
  require are_opposite(a, b)

  claim (facet_on(line, a) is none) == (facet_on(line.opposite(), b) is none)

  spec (here, there) = (ends_of(line, a), ends_of(line.opposite(), b))
  prove every other: Cut {
    degrees_between(line.opposite(), other.opposite()) == degrees_between(line, other)
  }

  prove every other: Cut { other.opposite().opposite() == other }
  prove is_start(there.0, line, a)
  prove is_end(there.1, line, a)

  // A line has just one start and one end, so the two are left as long as each other.
  prove is_same(here.1 - here.0, there.1 - there.0)
  same_spans_round_alike(here.1 - here.0, there.1 - there.0)
}

proof fn same_spans_round_alike(a: F64, b: F64) {
  require is_same(a, b)

  claim a.round().to_int() == b.round().to_int()
}

fn cuts_among(facets: [Facet]) -> List<Cut> {
  facets.map(facet => facet.cut).filter(cut => cut.reach < radius)
}

fn outline(cuts: [Cut]) -> List<Facet> {
  claim result.strictly_sorted((a, b) => a.cut.facing < b.cut.facing)
  claim every facet in result { is_deepest_line(facet.cut, cuts) }

  lines = deepest_lines(cuts)
  lines.filter_map(line => facet_on(line, lines))
}

// It's one of the cuts or of the rim's lines, and no cut that's parallel to it goes deeper.
spec fn is_deepest_line(line: Cut, cuts: [Cut]) -> Bool {
  (if line.reach < radius { cuts.has(line) } else { line.facing % rim_step == 0 })
    and every cut in cuts { cut.facing != line.facing or cut.reach >= line.reach }
}

// The rim's lines and the cuts in clockwise order, with only the deepest of those that are
// parallel.
fn deepest_lines(cuts: [Cut]) -> List<Cut> {
  claim result.strictly_sorted((a, b) => a.facing < b.facing)
  claim every line: Cut { result.has(line) == is_deepest_line(line, cuts) }

  var lines = List<Cut>()
  for facing in 0..360 {
    invariant every line: Cut {
      if line.facing < facing and is_deepest_line(line, cuts) { lines.has(line) }
    }

    var reach: Reach = radius
    for at, cut in cuts {
      invariant reach == radius or cuts.has(Cut { facing, reach })
      invariant every earlier in cuts[..at] { earlier.facing != facing or earlier.reach >= reach }

      if cut.facing == facing and cut.reach < reach { reach = cut.reach }
    }

    if reach < radius or facing % rim_step == 0 { lines.push(Cut { facing, reach }) }
  }

  lines
}

// What's left of a line once all the others have trimmed it.
fn facet_on(line: Cut, lines: [Cut]) -> Facet? {
  (from, to) = ends_of(line, lines)
  length = try Length.of(try (to - from).round().to_int())
  along = bearing.toward(F64(line.facing + 90))
  Facet { cut: line, length, start: line.foot() + along * from, end: line.foot() + along * to }
}

// These are distances along the line, clockwise from its foot.
fn ends_of(line: Cut, lines: [Cut]) -> (F64, F64) {
  claim is_start(result.0, line, lines) and is_end(result.1, line, lines)

  var from = -F64.infinity(), to = F64.infinity()
  for at, other in lines {
    invariant is_start(from, line, lines[..at]) and is_end(to, line, lines[..at])

    degrees = degrees_between(line, other)
    if degrees == 0 or degrees == 180 { continue }
    distance = crossing(line.reach, other.reach, degrees)
    if degrees < 180 { to = min(to, distance) } else { from = max(from, distance) }
  }

  (from, to)
}

fn degrees_between(line: Cut, other: Cut) -> Bearing { bearing.wrap(other.facing - line.facing) }

// How far along a line another one crosses it. Only the angle between them counts.
fn crossing(reach: Reach, other_reach: Reach, degrees: Bearing) -> F64 {
  angle = F64(degrees).to_radians()
  (F64(other_reach) - F64(reach) * angle.cos()) / angle.sin()
}

spec fn crossing_of(line: Cut, other: Cut) -> F64 {
  crossing(line.reach, other.reach, degrees_between(line, other))
}

spec fn is_same(a: F64, b: F64) -> Bool { a == b or (a.is_nan() and b.is_nan()) }

// It's the last crossing by a line that faces counterclockwise of this one, whatever their order.
spec fn is_start(from: F64, line: Cut, lines: [Cut]) -> Bool {
  (every other in lines {
    degrees_between(line, other) <= 180 or from.is_nan() or from >= crossing_of(line, other)
  })
    and (from == -F64.infinity() or any other in lines {
      degrees_between(line, other) > 180 and is_same(from, crossing_of(line, other))
    })
}

// It's the first crossing by a line that faces clockwise of this one.
spec fn is_end(to: F64, line: Cut, lines: [Cut]) -> Bool {
  (every other in lines {
    not (0 < degrees_between(line, other) < 180) or to.is_nan() or to <= crossing_of(line, other)
  })
    and (to == F64.infinity() or any other in lines {
      0 < degrees_between(line, other) < 180 and is_same(to, crossing_of(line, other))
    })
}
