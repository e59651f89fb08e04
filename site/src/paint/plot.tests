import random
import ../layout/screens { least_graph_height }
import ../rules/moons { Moon }

// The percentage that a height stands for, on a scale that runs evenly from one end to the other.
fn percent_at(plot: Plot, y: F64) -> F64 {
  brightness = plot.range.high - y / plot.bottom() * (plot.range.high - plot.range.low)
  100.0 * brightness / F64(light.full)
}

test "every moon's graphs have two brightness labels or more, true, whole and apart, at any height" {
  set_time_limit(5m)
  var rng = random.new(1)
  for number in 1..=moons.last_number {
    moon = Moon(number)
    for night in 0..moon.nights.size {
      range = range_for(moon.readings_on(night))
      drawn_heights = [400, 4000].map(spread => least_graph_height + F64(rng.below(spread)))
      for height in [least_graph_height, 64.0, 80.0, 110.0, 170.0, 500.0] + drawn_heights {
        plot = Plot { size: Point { x: 300.0, y: height }, range }
        percents = plot.labeled_percents()
        places = percents.map(percent => plot.y_of_percent(percent))
        expect places.size >= 2 and places.all(y => 5.5 < y < plot.bottom())
        for i in 1..places.size { expect places[i - 1] - places[i] >= 11.0 }
        for i, percent in percents {
          expect percent_at(plot, places[i]).is_near(F64(percent), 0.001)

          // A bar or a curve of that brightness is level with its label.
          expect plot.y(light.full * percent / 100) == places[i]
        }
      }
    }
  }
}

test "a graph whose range holds only one quarter is labeled in fifths" {
  range = range_for(Moon(6).readings_on(0))
  expect Plot { size: Point { x: 520.0, y: 160.0 }, range }.labeled_percents() == [60, 80]
}
