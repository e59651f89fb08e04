import ./plain

fn square(reach: Reach) -> List<Cut> {
  [0, 90, 180, 270].map(facing => Cut { facing: bearing.wrap(facing), reach })
}

fn is_beyond(point: Point, cut: Cut, slack: F64) -> Bool {
  point.dot(bearing.toward(F64(cut.facing))) > F64(cut.reach) + slack
}

test "the blank is a ring of equal facets, and has no cuts" {
  // Each side of a 72-gon is 2 tan 2.5° times its inner radius.
  expect blank().facets.map(facet => Int(facet.length)) == List.filled(72, 873)
  expect blank().cuts().is_empty()
}

test "four cuts leave a square" {
  facets = carve(square(5000)).facets
  expect facets.map(facet => Int(facet.length)) == [10_000, 10_000, 10_000, 10_000]
  expect (facets[0].start - Point { x: -5000.0, y: -5000.0 }).length() < 0.001
  expect (facets[0].end - Point { x: 5000.0, y: -5000.0 }).length() < 0.001
}

test "one cut leaves a chord" {
  // A 3-4-5 triangle gives a circle a chord of 16,000, and the blank's corners stick out a little.
  facets = carve([Cut { facing: 33, reach: 6000 }]).facets
  chord = facets.first_where(facet => facet.cut.facing == 33) else panic("there's no chord")
  expect 16_000 <= chord.length <= 16_025
}

test "a cut that misses, repeats another or is cut away leaves no facet" {
  for idle in [
    Cut { facing: 45, reach: 7100 },
    Cut { facing: 90, reach: 5000 },
    Cut { facing: 90, reach: 5001 },
    Cut { facing: 12, reach: radius },
  ] {
    expect carve([idle] + square(5000)).cuts() == square(5000)
  }
}

test "a point gives the cut whose foot it is, outside the core and inside the rim" {
  expect Cut.through(Point { x: 6000.0, y: 0.0 }) == Cut { facing: 90, reach: 6000 }
  expect Cut.through(Point { x: 0.0, y: 10.0 }) == Cut { facing: 180, reach: core }
  expect Cut.through(Point { x: -90_000.0, y: 0.0 }) == Cut { facing: 270, reach: radius }
}

fn expect_a_closed_outline_inside(cuts: [Cut]) {
  stone = carve(cuts)
  facets = stone.facets
  limits = cuts.filter(cut => stone.cuts().has(cut)) + blank().facets.map(facet => facet.cut)

  // The stone grows back over a cut whose facet is under half a unit long, but by under a unit.
  forgotten = cuts.filter(cut => cut.reach < radius and not limits.has(cut))
  expect facets.size >= 3
  for i, facet in facets {
    expect (facet.end - facets[(i + 1) % facets.size].start).length() < 2.0
    expect (facet.end - facet.start).length().is_near(F64(facet.length), 0.501)
    expect limits.has(facet.cut)
    for corner in [facet.start, facet.end] {
      expect not limits.any(cut => is_beyond(corner, cut, 0.001))
      expect not forgotten.any(cut => is_beyond(corner, cut, 1.0))
    }
  }
}

test "the outline is closed, and none of it lies beyond a cut or the rim" (cuts: List<Cut>) {
  expect_a_closed_outline_inside(cuts)
}

test "a cut that only grazes a corner is forgotten" {
  // The second would leave a facet 0.17 long.
  cuts = [Cut { facing: 30, reach: 2999 }, Cut { facing: 100, reach: 9999 }]
  expect carve(cuts).cuts() == cuts[..1]
  expect_a_closed_outline_inside(cuts)
}

test "the order of the cuts doesn't matter" (cuts: List<Cut>) {
  expect carve(cuts.reversed()) == carve(cuts)
}

test "a stone's own cuts make the same stone" (cuts: List<Cut>) {
  expect carve(carve(cuts).cuts()) == carve(cuts)
}

test "a cut that's too slight to leave a facet leaves no mark on its neighbors" {
  neighbors = [Cut { facing: 0, reach: 3306 }, Cut { facing: 358, reach: 3307 }]
  expect carve(neighbors + [Cut { facing: 359, reach: 3307 }]) == carve(neighbors)
}

// A facet that's under half a unit long is dropped. At the sharpest corner that a stone can have,
// that moves the corner by a little over a unit.
fn expect_the_plain_corners(cuts: [Cut]) {
  (real, expected) = (carve(cuts).facets.map(facet => facet.start), plain.carve(cuts))
  expect real.all(corner => expected.any(other => (corner - other).length() < 1.1))
  expect expected.all(corner => real.any(other => (corner - other).length() < 1.1))
}

test "a stone has the corners of a polygon that's clipped by each cut" (cuts: List<Cut>) {
  expect_the_plain_corners(cuts)
}

test "a cut that's made twice adds no corner" {
  expect_the_plain_corners(List.filled(2, Cut { facing: 159, reach: 2503 }))
}

test "a stone keeps its slices, however many there are" {
  cuts = List.filled_by(360, facing => Cut { facing: bearing.wrap(facing), reach: 6000 })
  expect carve(cuts).cuts() == cuts
  expect_the_plain_corners(cuts)
}

fn expect_to_swap_and_swap_back(cuts: [Cut]) {
  stone = carve(cuts)
  swapped = carve(stone.swapped_cuts())
  expect Set.of(swapped.cuts().map(cut => ((cut.facing + 180) % 360, Int(cut.reach))))
    == Set.of(stone.cuts().map(cut => (Int(cut.facing), Int(cut.reach))))
  expect carve(swapped.swapped_cuts()) == stone
}

test "swapping sides moves every slice half a turn, and twice is the same stone" (cuts: List<Cut>) {
  expect_to_swap_and_swap_back(cuts)
}

test "swapping sides keeps a slice that only just leaves a facet" {
  // Somewhere in this range, the middle one's facet shrinks to nothing.
  (facing, reach) = (each(0, 89, 179, 358), each(3303..=3309))
  middle = Cut { facing: bearing.wrap(facing), reach: 3306 }
  expect_to_swap_and_swap_back([
    middle.nudged(-1, 0),
    middle.nudged(0, reach - 3306),
    middle.nudged(1, 1),
  ])
}

test "a slice is sent across just when a plain stone would lose something there" (cuts: List<Cut>) {
  stone = carve(cuts)
  for slice in stone.cuts() {
    across = Cut { facing: bearing.wrap(slice.facing + 180), reach: slice.reach }
    others = stone.cuts().filter(cut => cut != slice)
    corners = plain.carve(others)
    match stone.cuts_sending(slice) {
      some(sent) => {
        expect sent == others + [across]
        expect corners.any(corner => is_beyond(corner, across, 0.001))
      }
      none => expect not corners.any(corner => is_beyond(corner, across, 1.0))
    }
  }
}
