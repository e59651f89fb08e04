import ../rules/moons { Moon }

test "every moon's graphs have two brightness labels or more, whole and apart, at any height" {
  set_time_limit(3m)
  for number in 1..=moons.last_number {
    moon = Moon(number)
    for night in 0..moon.nights.size {
      range = range_for(moon.readings_on(night))

      // The page never makes a graph less than 56 high.
      for height in [56.0, 64.0, 80.0, 110.0, 170.0, 500.0] {
        plot = Plot { size: Point { x: 300.0, y: height }, range }
        places = plot.labeled_percents().map(percent => plot.y(light.full * percent / 100))
        expect places.size >= 2 and places.all(y => 5.5 < y < plot.bottom())
        for i in 1..places.size { expect places[i - 1] - places[i] >= 11.0 }
      }
    }
  }
}

test "a graph whose range holds only one quarter is labeled in fifths" {
  range = range_for(Moon(6).readings_on(0))
  expect Plot { size: Point { x: 520.0, y: 160.0 }, range }.labeled_percents() == [60, 80]
}
