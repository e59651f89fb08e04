fn expect_a_fair_puzzle(number: Number) {
  moon = Moon(number)

  // A note says how many faces there are, so each cut has to leave one.
  expect moon.asteroid.cuts().size == plan_for(number).cuts.size

  // The uncut blank doesn't get past the first night.
  first_night = record.score(shape.blank(), moon.readings, 1)
  expect first_night.fitting < first_night.seen()

  // The asteroid's own cuts win.
  carved = shape.carve(moon.asteroid.cuts())
  expect record.score(carved, moon.readings, moon.nights.size).fitting == moon.readings.size

  // Each night has a view of its own.
  expect Set.of(moon.nights.map(night => night.telescope)).size == moon.nights.size
}

test "the first moons are fair puzzles" {
  for number in 1..=50 { expect_a_fair_puzzle(number) }
}

test "so is any later one" (number: Number) { expect_a_fair_puzzle(number) }

test "strays follow the handmade moons, and differ from each other" {
  expect name_of(6) == "Old Tooth" and name_of(7) == "Stray 7"
  expect Moon(7).asteroid != Moon(8).asteroid
}
