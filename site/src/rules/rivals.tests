import ./bearing
import ./game { Game }
import ./moons { Moon }
import ./plain

fn sliced_at(facing: bearing.Bearing) -> Shape { shape.carve([Cut { facing, reach: 6000 }]) }

fn facings(rivals: Rivals, moon: moons.Number) -> List<Int> {
  rivals.on(moon).map(cuts => Int(cuts[0].facing))
}

test "a moon keeps three stones, oldest first, but no blank and none twice" {
  var rivals = Rivals()
  rivals.keep(1, shape.blank())
  for stone in [sliced_at(30), sliced_at(10), sliced_at(30), sliced_at(20), sliced_at(40)] {
    rivals.keep(1, stone)
  }

  rivals.keep(2, sliced_at(10))
  expect facings(rivals, 1) == [30, 10, 20]
  rivals.discard(1, sliced_at(10).cuts())
  rivals.keep(1, sliced_at(40))
  expect facings(rivals, 1) == [30, 20, 40] and facings(rivals, 2) == [10]
}

test "a kept stone comes back from its saved text as it was" (cuts: List<Cut>, moon: moons.Number) {
  var rivals = Rivals()
  stone = shape.carve(cuts + [Cut { facing: 0, reach: 6000 }])
  rivals.keep(moon, stone)
  expect json.decode<Rivals>(json.encode(rivals)).on(moon).map(it => shape.carve(it)) == [stone]
}

test "a rival is scored as a plain stone is, on just the nights that have come" {
  (cuts, nights) = (sliced_at(75).cuts(), each(1, 2, 3))
  score = Game(Moon(3), nights_seen: nights).score_of(shape.carve(cuts))
  marks = plain.verdicts(cuts, Moon(3).readings[..24 * nights])
  expect score.fitting == marks.bytes.count(mark => mark == '.') and score.seen() == 24 * nights
}
