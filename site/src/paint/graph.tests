// What's drawn on a night's graph: its bars, its curves and its labels.
import random
import test_tabs { BrowserTab, wait }
import ../helpers {
  aim, brightness_labels, coach, curve_opacity, graph, is_like, kept, kept_stone, misses,
  open_sliced, open_still, plain_brightness, plot_of, point_at_reading, settle, slice, verdicts,
  verdicts_from,
}
import ../rules/light
import ../rules/moons { Moon }
import ../samples { gouged_tooth }

with test_tabs

test "a bar is as tall as its margin, and its arrowhead points the way that the curve has to go" {
  // The reading at 60° is 74.9% ± 7.0, and the blank is brighter.
  tab = open_still()
  frame = plot_of(tab, Moon(1), 1)
  for (thousandths, is_in_bar) in [(672, false), (685, true), (812, true), (826, false)] {
    at = frame.place(60, light.full * thousandths / 1000)
    expect (tab.color_at(graph(1), at.x + 4.0, at.y).a > 40) == is_in_bar
  }

  mark = frame.place(60, light.full * 749 / 1000)
  expect tab.color_at(graph(1), mark.x + 2.5, mark.y - 3.0).a == 255
  expect tab.color_at(graph(1), mark.x + 2.5, mark.y + 3.0).a < 128
}

test "bars past a full turn have the colors that they have a turn earlier" {
  tab = open_sliced(3, [], nights: 3)
  marks = [1, 2, 3].map(night => verdicts_from(tab, Moon(3), night, 360))
  for i, repeated in marks {
    expect repeated == verdicts(tab, Moon(3), i + 1).first_bytes(3)
  }

  expect [".", "v", "^"].all(mark => marks.join("").contains(mark))
}

test "using a kept stone that wins turns every bar green out to 390°, and leaves no misses" {
  set_time_limit(2m)
  tab = open_sliced(1, [(120.0, 0.56)])
  for button in ["Keep", "Fresh stone", kept_stone(1)] { tab.click(button) }
  expect misses(tab) == ["▼ 6 ▲ 0", "▼ 6 ▲ 3"]
  tab.click("Use")
  for is_reloaded in [false, true] {
    if is_reloaded { tab.reload() }
    settle()
    expect coach(tab)[0] == "You've carved Pip!" and kept(tab) == ["48 of 48 fit"]
    expect misses(tab) == ["▼ 0 ▲ 0", "▼ 0 ▲ 0"]
    for night in [1, 2] {
      marks = verdicts(tab, Moon(1), night) + verdicts_from(tab, Moon(1), night, 360)
      expect marks == ".".repeat(27)
    }
  }
}

test "the blank's curve is level, at the height that each night's sidelight gives a disk" {
  // By the Lommel-Seeliger law, a disk keeps 98.4% of its light at 8°, and 53.6% at 70°.
  tab = open_still()
  tab.click("Look now")
  settle()
  for (night, thousandths) in [(1, 984), (2, 536)] {
    for degrees in [22, 127, 307] {
      at = plot_of(tab, Moon(1), night).place(degrees, light.full * thousandths / 1000)
      expect is_like(tab.color_at(graph(night), at.x, at.y), color.sunlight)
    }
  }
}

test "my curve and the preview of a cut run on to the graph's end" {
  set_time_limit(2m)
  (tab, places) = (open_still(), [(165.0, 0.7)])
  tint = each(color.starlight, color.sunlight)
  aim(tab, 165.0, 0.7)
  if tint == color.sunlight { tab.pointer_down() }
  settle()
  for degrees in [353, 368, 383, 393] {
    expect curve_opacity(tab, Moon(1), 1, places, degrees, tint) > 150
  }
}

test "a kept stone's curve dips near 350°, and climbs with no break to the graph's end" {
  set_time_limit(2m)
  places = [(300.0, 0.56)]
  tab = open_sliced(1, places)
  for button in ["Keep", "Swap sides", kept_stone(1)] { tab.click(button) }
  settle()
  for (degrees, percent) in [(350, 26), (375, 43)] {
    expect (100.0 * F64(plain_brightness(Moon(1), 2, places, degrees)) / F64(light.full)).round()
      == F64(percent)
  }

  expect curve_opacity(tab, Moon(1), 2, places, 15, color.rival) > 150
  for degrees in 340..=390 by 5 {
    expect curve_opacity(tab, Moon(1), 2, places, degrees, color.rival) > 150
  }
}

test "a curve is faint where it's beyond the range, whether it's mine or a kept stone's" {
  set_time_limit(2m)
  (tab, is_kept) = (open_sliced(6, gouged_tooth), each(false, true))
  if is_kept {
    for button in ["Keep", "Fresh stone", kept_stone(1)] { tab.click(button) }
  }

  settle()
  tint = if is_kept { color.rival } else { color.sunlight }
  expect curve_opacity(tab, Moon(6), 1, gouged_tooth, 45, tint) > 200
  for turn in [130, 310] {
    expect 40 < curve_opacity(tab, Moon(6), 1, gouged_tooth, turn, tint) < 110
  }
}

test "a curve that's beyond the range is faint at 375° as at 15°, be it mine, kept or a preview" {
  set_time_limit(2m)
  places = [(165.0, 0.4), (345.0, 0.4)]
  (tab, tint) = (open_sliced(1, [(165.0, 0.4)]), each(color.sunlight, color.rival, color.starlight))
  if tint == color.starlight { aim(tab, 345.0, 0.4) } else { slice(tab, 345.0, 0.4) }
  if tint == color.rival {
    for button in ["Keep", "Fresh stone", kept_stone(1)] { tab.click(button) }
  }

  settle()
  expect F64(plain_brightness(Moon(1), 1, places, 15)) < plot_of(tab, Moon(1), 1).range.low

  // These are clear of the playhead's glow at 0°.
  for degrees in [15, 21, 375, 381] {
    expect 40 < curve_opacity(tab, Moon(1), 1, places, degrees, tint) < 110
  }
}

// Compares a graph from 0° to 35° with what it has a turn later, pixel by pixel. The browser
// smooths a curve's edge by up to 8 in 255 differently from place to place, and a lit column
// adds 23.
fn expect_same_a_turn_later(tab: BrowserTab, moon: Moon, night: Int) {
  frame = plot_of(tab, moon, night)
  a_turn = frame.x(360.0) - frame.x(0.0)
  expect a_turn.is_near(a_turn.round(), 0.001)
  for degrees in 0..=35 by 5 {
    x = frame.x(F64(degrees)).floor() + 0.5
    for y in 1..frame.bottom().to_int_clamped() by 3 {
      earlier = tab.color_at(graph(night), x, F64(y))
      later = tab.color_at(graph(night), x + a_turn.round(), F64(y))
      for (a, b) in [(earlier.r, later.r), (earlier.g, later.g), (earlier.b, later.b)] {
        expect (a * earlier.a - b * later.a).abs() <= 12 * 255
      }
    }
  }
}

test "whatever is carved, held or pointed at, a graph is the same past a full turn" {
  set_time_limit(5m)
  var rng = random.new(1)
  tab = open_sliced(5, [], nights: 3)

  // At this width, a turn is a whole number of pixels.
  tab.resize(391, 700)
  for i, degrees in [375.0, 30.0, 360.0, 45.0, 15.0, 390.0] {
    night = i % 3 + 1
    slice(tab, F64(rng.below(360)), 0.4 + 0.4 * rng.float())
    point_at_reading(tab, Moon(5), night, degrees)

    // Every other reading is held, and is then looked at in the middle of a stroke.
    if i % 2 == 0 {
      tab.pointer_down()
      tab.pointer_up()
      aim(tab, F64(rng.below(360)), 0.5)
      tab.pointer_down()
    }

    wait(1s)
    expect_same_a_turn_later(tab, Moon(5), night)
    if i % 2 == 0 { tab.pointer_up() }
  }
}

// The graph has just these labels, and each is level with the brightness that it names.
fn expect_labels_on_pip(tab: BrowserTab, night: Int, percents: [Int]) {
  settle()
  frame = plot_of(tab, Moon(1), night)
  expect frame.labeled_percents() == percents
  middles = brightness_labels(tab, night).reversed()
  expect middles.size == percents.size
  for i, percent in percents {
    expect middles[i].is_near(frame.y(light.full * percent / 100), 2.0)
  }
}

test "on a large screen, Pip's first graph has the same labels as on a smaller one" {
  set_time_limit(3m)
  (tab, (width, height)) = (open_still(), each((1920, 900), (1920, 945), (2560, 1300)))
  tab.resize(width, height)
  expect_labels_on_pip(tab, 1, [75, 100])

  // The reading at 60° is 74.9%, and its arrowhead is the only solid mark in its bar.
  (x, level) = (plot_of(tab, Moon(1), 1).x(60.0), brightness_labels(tab, 1)[1])
  expect tab.color_at(graph(1), x, level).a == 255
}

test "on a large screen, Pip's second graph has no label for a brightness that it doesn't reach" {
  set_time_limit(2m)
  tab = open_still()
  tab.resize(2560, 1300)
  slice(tab, 300.0, 0.56)
  expect_labels_on_pip(tab, 2, [25, 50, 75])
}

test "a graph whose range holds only one quarter still has two brightness labels" {
  tab = open_sliced(6, [])
  for _ in 0..2 { tab.click("Look now") }
  settle()
  expect brightness_labels(tab, 1).size == 2
}
