import random
import ../rules/light { View }
import ../rules/moons { Moon }
import ../rules/shape { Cut }

type Sidelight = Int where 8 <= it <= 105

test "the advice works on the blank, from every angle that a night can have" (
  sidelight: Sidelight,
  turn: bearing.Bearing,
) {
  view = View { telescope: bearing.wrap(light.sun + sidelight), turn }
  uncut = light.brightness(shape.blank(), view)
  middle = bearing.wrap(light.sun + sidelight / 2 - turn)

  for side in [-1, 1] {
    end = bearing.wrap(middle + side * (180 - sidelight) / 2)
    expect light.brightness(shape.carve([Cut { facing: end, reach: 8000 }]), view) < uncut
  }

  if sidelight >= wide_sidelight {
    expect light.brightness(shape.carve([Cut { facing: middle, reach: 8000 }]), view) > uncut
  }
}

// The three percentages in a reading's figures, in tenths, as a player would read them.
fn tenths_in(text: Str) -> List<Int> {
  text.words().list().filter(word => word.contains(".")).filter_map(word => {
    word.replace(".", "").replace("%", "").replace(",", "").to_int()
  })
}

test "at a margin's edge, the figures speak up just when they seem to give the other verdict" {
  var rng = random.new(1), inside = 0, outside = 0
  tenth = light.full / 1000
  for _ in 0..5000 {
    model =
      shape.carve([Cut { facing: bearing.wrap(rng.below(360)), reach: 2500 + rng.below(7500) }])
    view = View { telescope: bearing.wrap(light.sun + rng.below(106)), turn: 0 }

    // Half of the margins are exact twentieths of a percent, where rounding can be a tie.
    margin = 40 * tenth + rng.below(100) * tenth / 2 + rng.below(2) * rng.below(tenth)
    miss = (margin + rng.below(4 * tenth) - 2 * tenth) * [-1, 1][rng.below(2)]
    reading = Reading { night: 0, view, brightness: light.brightness(model, view) + miss, margin }

    text = figures(reading, model)
    [read, allowed, given] = tenths_in(text) else panic("there should be three figures")
    (seems_to_fit, fits) = ((given - read).abs() <= allowed, miss.abs() <= margin)
    expect headline(reading, model).ends_with("fits") == fits
    expect text.contains("%, just inside the margin, from") == (fits and not seems_to_fit)
    expect text.contains("%, just outside the margin, from") == (seems_to_fit and not fits)
    if fits and not seems_to_fit { inside += 1 }
    if seems_to_fit and not fits { outside += 1 }
  }

  expect inside > 0 and outside > 0
}

test "the advice speaks of the glow just when there is one, and something needs mending" {
  var rng = random.new(2), dark_misses = 0
  for number in 1..=300 {
    cuts = List.filled_by(rng.below(6), _ => {
      Cut { facing: bearing.wrap(rng.below(360)), reach: 2500 + rng.below(2500) }
    })

    model = shape.carve(cuts)
    for reading in Moon(number).readings {
      (is_dark, text) = (figures(reading, model).contains("from 0 "), advice(reading, model))
      is_missed = reading.judge(model) != :fits
      expect text.contains("the glow") == (is_missed and not is_dark)
      expect text.starts_with("Nothing faces both") == (is_missed and is_dark)
      if is_missed and is_dark { dark_misses += 1 }
    }
  }

  expect dark_misses > 0
}
