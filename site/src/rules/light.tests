import ./plain
import ./shape { Cut }

// It's 12,000 wide and 6,000 high.
fn brick() -> Shape {
  shape.carve([
    Cut { facing: 0, reach: 3000 },
    Cut { facing: 90, reach: 6000 },
    Cut { facing: 180, reach: 3000 },
    Cut { facing: 270, reach: 6000 },
  ])
}

fn shining(view: View) -> List<Int> {
  glints(brick(), view).map(glint => Int(glint.facet.cut.facing))
}

test "a brick shows its end to the sun, and a quarter turn later its side" {
  expect brightness(brick(), View { telescope: sun, turn: 0 }) == 6000 * 10_000
  expect brightness(brick(), View { telescope: sun, turn: 90 }) == 12_000 * 10_000
}

test "a facet that's only lit, only seen or edge-on adds nothing" {
  expect shining(View { telescope: 180, turn: 0 }) == []
  expect shining(View { telescope: 181, turn: 0 }) == [270]
  expect shining(View { telescope: 180, turn: 1 }) == [180]
  expect shining(View { telescope: 260, turn: 45 }) == [180, 270]
}

test "a slanted facet follows the Lommel-Seeliger law" {
  // The end faces the sun, and is seen from 60° off: 2 × 1 × ½ / (1 + ½) is two thirds.
  expect brightness(brick(), View { telescope: 210, turn: 0 }) == 6000 * 6666
}

test "nothing shows against the sun" (cuts: List<Cut>, turn: Bearing) {
  expect brightness(shape.carve(cuts), View { telescope: 90, turn }) == 0
}

test "with the sun behind the telescope, a stone is as bright as it's wide" (
  cuts: List<Cut>,
  turn: Bearing,
) {
  stone = shape.carve(cuts)
  across = bearing.toward(F64(-turn))
  corners = stone.facets.map(facet => facet.start.dot(across))
  width = (corners.max() else 0.0) - (corners.min() else 0.0)
  expect (F64(brightness(stone, View { telescope: sun, turn })) / 10_000.0).is_near(width, 15.0)
}

// The real stone's lengths are whole, which costs up to 5,000 of light a facet. So are its cosines,
// which costs up to 3 for each of the 31,416 units of a lit side.
fn expect_the_plain_brightness(cuts: [Cut], telescope: Bearing) {
  (stone, polygon) = (shape.carve(cuts), plain.carve(cuts))
  for i, sample in curve(stone, telescope) {
    view = View { telescope, turn: 5 * i }
    rounding = 5000 * glints(stone, view).size + 100_000
    expect (sample - plain.brightness(polygon, view)).abs() <= rounding
  }
}

test "any stone's curve is that of a plain polygon" (cuts: List<Cut>, telescope: Bearing) {
  expect_the_plain_brightness(cuts, telescope)
}

test "a lopsided stone's is too, from every direction" {
  cuts = [
    Cut { facing: 13, reach: 4100 },
    Cut { facing: 101, reach: 7700 },
    Cut { facing: 222, reach: 5900 },
  ]
  for telescope in 0..360 { expect_the_plain_brightness(cuts, telescope) }
}
