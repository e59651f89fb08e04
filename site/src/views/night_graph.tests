import test_tabs { BrowserTab, css, wait }
import ../helpers {
  aim, bench, brightness_labels, click_reading, coach, color_at, curve_opacity, glow, graph,
  has_handle, is_like, kept_stone, open_sliced, open_still, plot_of, point_at_reading, settle,
  slice,
}
import ../paint/color
import ../rules/light
import ../rules/moons { Moon }
import ../samples { gouged_tooth }

with test_tabs

test "pointing at a mismatch lights the facets that face both the sun and that night's telescope" {
  tab = open_still()
  tab.click("Look now")

  // The sun is at 270°, and lights 180° to 360°. Night 1's telescope at 262° sees nearly all that.
  point_at_reading(tab, Moon(1), 1, 60.0)
  expect glow(tab) == "......RRRRRR"

  // Night 2's is at 200°, and sees only as far as 290°.
  point_at_reading(tab, Moon(1), 2, 120.0)
  expect glow(tab) == "......BBBB.."
  point_at_reading(tab, Moon(1), 2, 300.0)
  expect glow(tab) == "......GGGG.."
}

test "pointing at a reading turns the stone to that moment" {
  tab = open_still()
  slice(tab, 30.0, 0.6)
  point_at_reading(tab, Moon(1), 1, 60.0)
  wait(1s)
  expect has_handle(tab, 90.0, 0.6)
}

test "a graph's left edge is its first reading, and 351° is still in its last one's column" {
  tab = open_still()
  tab.point_at(graph(1), 5.0, 40.0)
  expect coach(tab)[0] == "Night 1 at 0°: your model fits"
  point_at_reading(tab, Moon(1), 1, 351.0)
  expect coach(tab)[0] == "Night 1 at 345°: your model fits"
}

test "a click holds a reading while the pointer is elsewhere, until it's clicked again" {
  tab = open_still()
  click_reading(tab, Moon(1), 1, 60.0)
  point_at_reading(tab, Moon(1), 1, 0.0)
  expect coach(tab)[0] == "Night 1 at 0°: your model fits"
  tab.hover(css("h1"))
  expect coach(tab)[0] == "Night 1 at 60°: your model is too bright"

  click_reading(tab, Moon(1), 1, 60.0)
  tab.hover(css("h1"))
  expect coach(tab)[0].starts_with("Cut the stone")
}

test "a held reading follows the stroke, and is let go when the next night comes" {
  tab = open_still()
  click_reading(tab, Moon(1), 1, 60.0)
  wait(1s)

  // This is the end of the glow that's across from Pip's flat side.
  aim(tab, 356.0, 0.56)
  tab.pointer_down()
  expect coach(tab)[0] == "Night 1 at 60°: your model fits"
  tab.pointer_up()
  expect coach(tab)[0] == "Night 2 sees the stone from the side"
}

test "the arrow keys step through a night's readings and wrap round, and Spin lets go" {
  tab = open_still()
  for (key, degrees) in [("right", 0), ("left", 345), ("right", 0), ("right", 15)] {
    tab.press_in(graph(1), key)
    expect coach(tab)[0] == "Night 1 at {degrees}°: your model fits"
    expect tab.attribute(graph(1), "aria-valuenow") == "{degrees}"
  }

  tab.click("Spin")
  expect coach(tab)[0].starts_with("Cut the stone") and tab.is_visible("Pause")
}

test "in the eyepieces, the asteroid fades at a dip that the blank doesn't have" {
  tab = open_still()
  right = tab.bounding_box(bench()).width
  halos = [0.0, 60.0].map(degrees => {
    point_at_reading(tab, Moon(1), 1, degrees)
    wait(500ms)
    (tab.color_at(bench(), right - 113.0, 47.0).r, tab.color_at(bench(), right - 42.0, 47.0).r)
  })

  expect halos[1].0 < halos[0].0 - 20 and halos[1].1 == halos[0].1
}

test "a bar is as tall as its margin, and its arrowhead points the way that the curve has to go" {
  // The reading at 60° is 74.9% ± 7.0, and the blank is brighter.
  tab = open_still()
  frame = plot_of(tab, Moon(1), 1)
  for (thousandths, is_in_bar) in [(672, false), (685, true), (812, true), (826, false)] {
    at = frame.place(60, light.full * thousandths / 1000)
    expect (tab.color_at(graph(1), at.x + 4.0, at.y).a > 40) == is_in_bar
  }

  mark = frame.place(60, light.full * 749 / 1000)
  expect tab.color_at(graph(1), mark.x + 2.5, mark.y - 3.0).a == 255
  expect tab.color_at(graph(1), mark.x + 2.5, mark.y + 3.0).a < 128
}

test "the playhead and the brighter telescope go to the reading that's pointed at" {
  tab = open_still()
  tab.click("Look now")
  for (night, thousandths, watching, idle) in [(1, 984, 262.0, 200.0), (2, 535, 200.0, 262.0)] {
    point_at_reading(tab, Moon(1), night, 120.0)
    wait(800ms)
    spot = plot_of(tab, Moon(1), night).place(120, light.full * thousandths / 1000)
    expect tab.color_at(graph(night), spot.x, spot.y).b == 255
    expect color_at(tab, watching, 1.27).b == 255 and color_at(tab, idle, 1.27).b < 200
  }
}

test "a slice glows only while it's turned to the light, and the rim that it took never does" {
  // The bevel of this slice runs from 0.54 to 0.6 of the radius. Its handle is in the middle.
  tab = open_still()
  slice(tab, 30.0, 0.6)
  point_at_reading(tab, Moon(1), 1, 240.0)
  wait(800ms)
  for degrees in [250.0, 290.0] {
    expect is_like(color_at(tab, degrees, 0.61), color.of(:too_bright))
    expect color_at(tab, degrees, 0.95).r < 120
  }

  point_at_reading(tab, Moon(1), 1, 60.0)
  expect glow(tab) == "......RRRRRR"
  expect color_at(tab, 110.0, 0.61).r < 60
}

test "a curve is faint where it's beyond the range, whether it's mine or a kept stone's" {
  set_time_limit(2m)
  (tab, is_kept) = (open_sliced(6, gouged_tooth), each(false, true))
  if is_kept {
    for button in ["Keep", "Fresh stone", kept_stone(1)] { tab.click(button) }
  }

  settle()
  tint = if is_kept { color.rival } else { color.sunlight }
  expect curve_opacity(tab, Moon(6), 1, gouged_tooth, 45, tint) > 200
  for turn in [130, 310] {
    expect 40 < curve_opacity(tab, Moon(6), 1, gouged_tooth, turn, tint) < 110
  }
}

// The graph has just these labels, and each is level with the brightness that it names.
fn expect_labels_on_pip(tab: BrowserTab, night: Int, percents: [Int]) {
  settle()
  frame = plot_of(tab, Moon(1), night)
  expect frame.labeled_percents() == percents
  middles = brightness_labels(tab, night).reversed()
  expect middles.size == percents.size
  for i, percent in percents {
    expect middles[i].is_near(frame.y(light.full * percent / 100), 2.0)
  }
}

test "on a large screen, Pip's first graph has the same labels as on a smaller one" {
  set_time_limit(3m)
  (tab, (width, height)) = (open_still(), each((1920, 900), (1920, 945), (2560, 1300)))
  tab.resize(width, height)
  expect_labels_on_pip(tab, 1, [75, 100])

  // The reading at 60° is 74.9%, and its arrowhead is the only solid mark in its bar.
  (x, level) = (plot_of(tab, Moon(1), 1).x(60.0), brightness_labels(tab, 1)[1])
  expect tab.color_at(graph(1), x, level).a == 255
}

test "on a large screen, Pip's second graph has no label for a brightness that it doesn't reach" {
  set_time_limit(2m)
  tab = open_still()
  tab.resize(2560, 1300)
  slice(tab, 300.0, 0.56)
  expect_labels_on_pip(tab, 2, [25, 50, 75])
}
