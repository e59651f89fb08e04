// What a graph shows from 360° to 390°. The curves that are expected come from the plain stone in
// rules/plain.tests.
import random
import test_tabs { BrowserTab, css, wait }
import ./helpers {
  aim, click_reading, coach, curve_opacity, graph, has_handle, has_whole_360_label, kept,
  kept_stone, misses, open_sliced, open_still, plain_brightness, plot_of, point_at_reading, settle,
  slice, verdicts, verdicts_from,
}
import ./paint/color
import ./rules/light
import ./rules/moons { Moon }

with test_tabs

// The columns of Pip's first graph that have at least this opacity, so far down from their tops.
// `aside` leads from a column's middle, in degrees.
fn columns_inked(tab: BrowserTab, aside: F64, y: F64, opacity: Int) -> List<Int> {
  frame = plot_of(tab, Moon(1), 1)
  List.filled_by(27, i => 15 * Int(i)).filter(degrees => {
    x = frame.x(F64(degrees) + aside)
    [x - 0.5, x + 0.5].any(it => tab.color_at(graph(1), it, y).a >= opacity)
  })
}

fn lit(tab: BrowserTab) -> List<Int> { columns_inked(tab, 4.0, 3.0, 15) }

fn outlined(tab: BrowserTab) -> List<Int> { columns_inked(tab, 2.5, 1.0, 70) }

fn with_playhead(tab: BrowserTab) -> List<Int> { columns_inked(tab, 0.0, 3.0, 55) }

test "Pip's first graph has a 360° label and three more green bars, which are the first three" {
  tab = open_still()
  expect has_whole_360_label(tab, Moon(1), 1) and verdicts_from(tab, Moon(1), 1, 360) == "..."

  point_at_reading(tab, Moon(1), 1, 360.0)
  expect coach(tab)[..2] == [
    "Night 1 at 0°: your model fits",
    "The telescope read 99.0% ± 6.1. Yours gives 98.4%, from 34 glowing facets.",
  ]

  tab.point_at(graph(1), tab.bounding_box(graph(1)).width - 1.0, 40.0)
  expect coach(tab)[0] == "Night 1 at 30°: your model fits"
  expect coach(tab)[1].starts_with("The telescope read 92.6% ± 7.0.")
  wait(1s)
  expect lit(tab) == [30, 390] and with_playhead(tab) == [30, 390] and outlined(tab).is_empty()
}

test "pointing at the graph's right edge turns the stone to 30°" {
  tab = open_sliced(1, [(60.0, 0.6)])
  tab.point_at(graph(1), tab.bounding_box(graph(1)).width - 1.0, 40.0)
  wait(1s)
  expect has_handle(tab, 90.0, 0.6)
}

test "a click at 375° holds both columns, and one at 15° lets both go" {
  set_time_limit(2m)
  tab = open_still()
  click_reading(tab, Moon(1), 1, 375.0)
  tab.hover(css("h1"))
  wait(1s)
  expect coach(tab)[0] == "Night 1 at 15°: your model fits"
  expect tab.attribute(graph(1), "aria-valuenow") == "15"
  expect outlined(tab) == [15, 375] and with_playhead(tab) == [15, 375]

  click_reading(tab, Moon(1), 1, 15.0)
  tab.hover(css("h1"))
  settle()
  expect lit(tab).is_empty() and coach(tab)[0].starts_with("Cut the stone")
}

test "Right steps from 345° to 0°, and meets each reading once" {
  tab = open_still()
  click_reading(tab, Moon(1), 1, 345.0)
  wait(1s)
  expect outlined(tab) == [345] and with_playhead(tab) == [345]
  for degrees in [0, 15, 30, 45] {
    tab.press("right")
    expect coach(tab)[0].starts_with("Night 1 at {degrees}°:")
  }
}

test "bars past a full turn have the colors that they have a turn earlier" {
  tab = open_sliced(3, [], nights: 3)
  marks = [1, 2, 3].map(night => verdicts_from(tab, Moon(3), night, 360))
  for i, repeated in marks {
    expect repeated == verdicts(tab, Moon(3), i + 1).first_bytes(3)
  }

  expect [".", "v", "^"].all(mark => marks.join("").contains(mark))
}

test "a kept stone's curve dips near 350°, and climbs with no break to the graph's end" {
  set_time_limit(2m)
  places = [(300.0, 0.56)]
  tab = open_sliced(1, places)
  for button in ["Keep", "Swap sides", kept_stone(1)] { tab.click(button) }
  settle()
  for (degrees, percent) in [(350, 26), (375, 43)] {
    expect (100.0 * F64(plain_brightness(Moon(1), 2, places, degrees)) / F64(light.full)).round()
      == F64(percent)
  }

  expect curve_opacity(tab, Moon(1), 2, places, 15, color.rival) > 150
  for degrees in 340..=390 by 5 {
    expect curve_opacity(tab, Moon(1), 2, places, degrees, color.rival) > 150
  }
}

test "a curve that's beyond the range is faint at 375° as at 15°, be it mine, kept or a preview" {
  set_time_limit(2m)
  places = [(165.0, 0.4), (345.0, 0.4)]
  (tab, tint) = (open_sliced(1, [(165.0, 0.4)]), each(color.sunlight, color.rival, color.starlight))
  if tint == color.starlight { aim(tab, 345.0, 0.4) } else { slice(tab, 345.0, 0.4) }
  if tint == color.rival {
    for button in ["Keep", "Fresh stone", kept_stone(1)] { tab.click(button) }
  }

  settle()
  expect F64(plain_brightness(Moon(1), 1, places, 15)) < plot_of(tab, Moon(1), 1).range.low

  // These are clear of the playhead's glow at 0°.
  for degrees in [15, 21, 375, 381] {
    expect 40 < curve_opacity(tab, Moon(1), 1, places, degrees, tint) < 110
  }
}

test "my curve and the preview of a cut run on to the graph's end" {
  set_time_limit(2m)
  (tab, places) = (open_still(), [(165.0, 0.7)])
  tint = each(color.starlight, color.sunlight)
  aim(tab, 165.0, 0.7)
  if tint == color.sunlight { tab.pointer_down() }
  settle()
  for degrees in [353, 368, 383, 393] {
    expect curve_opacity(tab, Moon(1), 1, places, degrees, tint) > 150
  }
}

test "using a kept stone that wins turns every bar green out to 390°, and leaves no misses" {
  set_time_limit(2m)
  tab = open_sliced(1, [(120.0, 0.56)])
  for button in ["Keep", "Fresh stone", kept_stone(1)] { tab.click(button) }
  expect misses(tab) == ["▼ 6 ▲ 0", "▼ 6 ▲ 3"]
  tab.click("Use")
  for is_reloaded in [false, true] {
    if is_reloaded { tab.reload() }
    settle()
    expect coach(tab)[0] == "You've carved Pip!" and kept(tab) == ["48 of 48 fit"]
    expect misses(tab) == ["▼ 0 ▲ 0", "▼ 0 ▲ 0"]
    for night in [1, 2] {
      marks = verdicts(tab, Moon(1), night) + verdicts_from(tab, Moon(1), night, 360)
      expect marks == ".".repeat(27)
    }
  }
}

// Compares a graph from 0° to 35° with what it has a turn later, pixel by pixel. The browser
// smooths a curve's edge by up to 8 in 255 differently from place to place, and a lit column
// adds 23.
fn expect_same_a_turn_later(tab: BrowserTab, moon: Moon, night: Int) {
  frame = plot_of(tab, moon, night)
  a_turn = frame.x(360.0) - frame.x(0.0)
  expect a_turn.is_near(a_turn.round(), 0.001)
  for degrees in 0..=35 by 5 {
    x = frame.x(F64(degrees)).floor() + 0.5
    for y in 1..frame.bottom().to_int_clamped() by 3 {
      earlier = tab.color_at(graph(night), x, F64(y))
      later = tab.color_at(graph(night), x + a_turn.round(), F64(y))
      for (a, b) in [(earlier.r, later.r), (earlier.g, later.g), (earlier.b, later.b)] {
        expect (a * earlier.a - b * later.a).abs() <= 12 * 255
      }
    }
  }
}

test "whatever is carved, held or pointed at, a graph is the same past a full turn" {
  set_time_limit(5m)
  var rng = random.new(1)
  tab = open_sliced(5, [], nights: 3)

  // At this width, a turn is a whole number of pixels.
  tab.resize(391, 700)
  for i, degrees in [375.0, 30.0, 360.0, 45.0, 15.0, 390.0] {
    night = i % 3 + 1
    slice(tab, F64(rng.below(360)), 0.4 + 0.4 * rng.float())
    point_at_reading(tab, Moon(5), night, degrees)

    // Every other reading is held, and is then looked at in the middle of a stroke.
    if i % 2 == 0 {
      tab.pointer_down()
      tab.pointer_up()
      aim(tab, F64(rng.below(360)), 0.5)
      tab.pointer_down()
    }

    wait(1s)
    expect_same_a_turn_later(tab, Moon(5), night)
    if i % 2 == 0 { tab.pointer_up() }
  }
}
