import ./moons { Moon }

test "the readings at 0°, 15° and 30° also stand at 360°, 375° and 390°" {
  placed = columns(Moon(5).readings_on(1)).map(it => (it.degrees, Int(it.reading.view.turn)))
  expect placed[..2] == [(0, 0), (15, 15)]
  expect placed[23..] == [(345, 345), (360, 0), (375, 15), (390, 30)]
}

test "a curve begins at -5°, and carries on through 360° to 400° with no gap" {
  placed = samples(List.filled_by(72, i => Int(i)))
  expect placed[..3] == [(-5, 71), (0, 0), (5, 1)]
  expect placed[71..75] == [(350, 70), (355, 71), (360, 0), (365, 1)] and placed.last() == (400, 8)
}
