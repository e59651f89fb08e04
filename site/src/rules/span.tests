import ./moons { Moon }

test "the readings at 0°, 15° and 30° also stand at 360°, 375° and 390°" {
  placed = columns(Moon(5).readings_on(1)).map(it => (it.degrees, Int(it.reading.view.turn)))
  expect placed[..2] == [(0, 0), (15, 15)]
  expect placed[23..] == [(345, 345), (360, 0), (375, 15), (390, 30)]
}
