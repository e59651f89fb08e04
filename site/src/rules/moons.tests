import codec
import sha256 { Sha256 }

fn expect_a_fair_puzzle(number: Number) {
  moon = Moon(number)

  // A note says how many faces there are, so each cut has to leave one.
  expect moon.asteroid.cuts().size == plan_for(number).cuts.size

  // The uncut blank doesn't get past the first night.
  first_night = record.score(shape.blank(), moon.readings, 1)
  expect first_night.fitting < first_night.seen()

  // The asteroid's own cuts win.
  carved = shape.carve(moon.asteroid.cuts())
  expect record.score(carved, moon.readings, moon.nights.size).fitting == moon.readings.size

  // Each night has a view of its own.
  expect Set.of(moon.nights.map(night => night.telescope)).size == moon.nights.size
}

test "every moon is a fair puzzle" {
  set_time_limit(3m)
  for number in 1..=last_number { expect_a_fair_puzzle(number) }
}

test "strays follow the handmade moons, and differ from each other" {
  expect name_of(6) == "Old Tooth" and name_of(7) == "Stray 7"
  expect Moon(7).asteroid != Moon(8).asteroid
}

// A logbook keeps only a moon's number. If one of the tests below fails, people's saved slices and
// wins now belong to another puzzle, so mend the code and not the figures.

fn summary(number: Number) -> Text {
  moon = Moon(number)
  faces = moon.asteroid.cuts().map(face => "{face.facing}° at {face.reach}").join(", ")
  "{faces}; seen from {moon.nights.map(night => "{night.telescope}°").join(", ")}"
}

test summary {
  1    => "120° at 5600; seen from 262°, 200°"
  7    => "44° at 6903, 125° at 7551, 201° at 7270, 245° at 5271, 328° at 5394; seen from 255°, 334°, 172°"
  8    => "14° at 6580, 100° at 7186, 171° at 6329, 234° at 7453, 300° at 5576; seen from 284°, 197°, 15°"
  9999 => "6° at 5196, 100° at 5884, 195° at 5152, 277° at 5367; seen from 279°, 205°, 0°"
}

// Covers each face of these moons' asteroids, and every figure of their records.
fn fingerprint(first: Number, last: Number) -> Text {
  var hash = Sha256()
  for number in first..=last {
    moon = Moon(number)
    for face in moon.asteroid.cuts() { hash.add("{face.facing} {face.reach};") }
    for it in moon.readings {
      hash.add("{it.night} {it.view.telescope} {it.view.turn} {it.brightness} {it.margin};")
    }
  }

  codec.hex(hash.digest()[..8])
}

test "each number gives the asteroid and the record that it always has" {
  set_time_limit(3m)
  expect fingerprint(1, 6) == "248dd7bb0decd2b1"
  expect fingerprint(7, 9999) == "1cf3ac6575a5e38e"
}
