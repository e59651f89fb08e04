// Pointing at a graph's readings and holding them. What's drawn there is in paint/graph.tests.
import test_tabs { BrowserTab, css, wait }
import ../helpers {
  aim, bench, click_reading, coach, color_at, glow, graph, has_handle, has_whole_360_label, is_like,
  open_sliced, open_still, plot_of, point_at_reading, settle, slice, verdicts_from,
}
import ../paint/color
import ../rules/light
import ../rules/moons { Moon }

with test_tabs

// The columns of Pip's first graph that have at least this opacity, so far down from their tops.
// `aside` leads from a column's middle, in degrees.
fn columns_inked(tab: BrowserTab, aside: F64, y: F64, opacity: Int) -> List<Int> {
  frame = plot_of(tab, Moon(1), 1)
  List.filled_by(27, i => 15 * Int(i)).filter(degrees => {
    x = frame.x(F64(degrees) + aside)
    [x - 0.5, x + 0.5].any(it => tab.color_at(graph(1), it, y).a >= opacity)
  })
}

fn lit(tab: BrowserTab) -> List<Int> { columns_inked(tab, 4.0, 3.0, 15) }

fn outlined(tab: BrowserTab) -> List<Int> { columns_inked(tab, 2.5, 1.0, 70) }

fn with_playhead(tab: BrowserTab) -> List<Int> { columns_inked(tab, 0.0, 3.0, 55) }

test "pointing at a mismatch lights the facets that face both the sun and that night's telescope" {
  tab = open_still()
  tab.click("Look now")

  // The sun is at 270°, and lights 180° to 360°. Night 1's telescope at 262° sees nearly all that.
  point_at_reading(tab, Moon(1), 1, 60.0)
  expect glow(tab) == "......RRRRRR"

  // Night 2's is at 200°, and sees only as far as 290°.
  point_at_reading(tab, Moon(1), 2, 120.0)
  expect glow(tab) == "......BBBB.."
  point_at_reading(tab, Moon(1), 2, 300.0)
  expect glow(tab) == "......GGGG.."
}

test "pointing at a reading turns the stone to that moment" {
  tab = open_still()
  slice(tab, 30.0, 0.6)
  point_at_reading(tab, Moon(1), 1, 60.0)
  wait(1s)
  expect has_handle(tab, 90.0, 0.6)
}

test "a graph's left edge is its first reading, and 351° is still in its last one's column" {
  tab = open_still()
  tab.point_at(graph(1), 5.0, 40.0)
  expect coach(tab)[0] == "Night 1 at 0°: your model fits"
  point_at_reading(tab, Moon(1), 1, 351.0)
  expect coach(tab)[0] == "Night 1 at 345°: your model fits"
}

test "past its 360° label, a graph has its first three readings again, to point at" {
  tab = open_still()
  expect has_whole_360_label(tab, Moon(1), 1) and verdicts_from(tab, Moon(1), 1, 360) == "..."

  point_at_reading(tab, Moon(1), 1, 360.0)
  expect coach(tab)[..2] == [
    "Night 1 at 0°: your model fits",
    "The telescope read 99.0% ± 6.1. Yours gives 98.4%, from 34 glowing facets.",
  ]

  tab.point_at(graph(1), tab.bounding_box(graph(1)).width - 1.0, 40.0)
  expect coach(tab)[0] == "Night 1 at 30°: your model fits"
  expect coach(tab)[1].starts_with("The telescope read 92.6% ± 7.0.")
  wait(1s)
  expect lit(tab) == [30, 390] and with_playhead(tab) == [30, 390] and outlined(tab).is_empty()
}

test "pointing at the graph's right edge turns the stone to 30°" {
  tab = open_sliced(1, [(60.0, 0.6)])
  tab.point_at(graph(1), tab.bounding_box(graph(1)).width - 1.0, 40.0)
  wait(1s)
  expect has_handle(tab, 90.0, 0.6)
}

test "a click holds a reading while the pointer is elsewhere, until it's clicked again" {
  tab = open_still()
  click_reading(tab, Moon(1), 1, 60.0)
  point_at_reading(tab, Moon(1), 1, 0.0)
  expect coach(tab)[0] == "Night 1 at 0°: your model fits"
  tab.hover(css("h1"))
  expect coach(tab)[0] == "Night 1 at 60°: your model is too bright"

  click_reading(tab, Moon(1), 1, 60.0)
  tab.hover(css("h1"))
  expect coach(tab)[0].starts_with("Cut the stone")
}

test "a tap holds a reading, and a second tap lets it go" {
  tab = open_still(has_touch: true)
  tab.tap(graph(1))
  expect coach(tab)[0].starts_with("Night 1 at 180°")
  tab.tap(graph(1))
  expect coach(tab)[0].starts_with("Cut the stone")
}

test "a click at 375° holds both columns, and one at 15° lets both go" {
  set_time_limit(2m)
  tab = open_still()
  click_reading(tab, Moon(1), 1, 375.0)
  tab.hover(css("h1"))
  wait(1s)
  expect coach(tab)[0] == "Night 1 at 15°: your model fits"
  expect tab.attribute(graph(1), "aria-valuenow") == "15"
  expect outlined(tab) == [15, 375] and with_playhead(tab) == [15, 375]

  click_reading(tab, Moon(1), 1, 15.0)
  tab.hover(css("h1"))
  settle()
  expect lit(tab).is_empty() and coach(tab)[0].starts_with("Cut the stone")
}

test "a held reading follows the stroke, and is let go when the next night comes" {
  tab = open_still()
  click_reading(tab, Moon(1), 1, 60.0)
  wait(1s)

  // This is the end of the glow that's across from Pip's flat side.
  aim(tab, 356.0, 0.56)
  tab.pointer_down()
  expect coach(tab)[0] == "Night 1 at 60°: your model fits"
  tab.pointer_up()
  expect coach(tab)[0] == "Night 2 sees the stone from the side"
}

test "the arrow keys step through a night's readings and wrap round, and Spin lets go" {
  tab = open_still()
  for (key, degrees) in [("right", 0), ("left", 345), ("right", 0), ("right", 15)] {
    tab.press_in(graph(1), key)
    expect coach(tab)[0] == "Night 1 at {degrees}°: your model fits"
    expect tab.attribute(graph(1), "aria-valuenow") == "{degrees}"
  }

  tab.click("Spin")
  expect coach(tab)[0].starts_with("Cut the stone") and tab.is_visible("Pause")
}

test "Right steps from 345° to 0°, and meets each reading once" {
  tab = open_still()
  click_reading(tab, Moon(1), 1, 345.0)
  wait(1s)
  expect outlined(tab) == [345] and with_playhead(tab) == [345]
  for degrees in [0, 15, 30, 45] {
    tab.press("right")
    expect coach(tab)[0].starts_with("Night 1 at {degrees}°:")
  }
}

test "in the eyepieces, the asteroid fades at a dip that the blank doesn't have" {
  tab = open_still()
  right = tab.bounding_box(bench()).width
  halos = [0.0, 60.0].map(degrees => {
    point_at_reading(tab, Moon(1), 1, degrees)
    wait(500ms)
    (tab.color_at(bench(), right - 113.0, 47.0).r, tab.color_at(bench(), right - 42.0, 47.0).r)
  })

  expect halos[1].0 < halos[0].0 - 20 and halos[1].1 == halos[0].1
}

test "the playhead and the brighter telescope go to the reading that's pointed at" {
  tab = open_still()
  tab.click("Look now")
  for (night, thousandths, watching, idle) in [(1, 984, 262.0, 200.0), (2, 535, 200.0, 262.0)] {
    point_at_reading(tab, Moon(1), night, 120.0)
    wait(800ms)
    spot = plot_of(tab, Moon(1), night).place(120, light.full * thousandths / 1000)
    expect tab.color_at(graph(night), spot.x, spot.y).b == 255
    expect color_at(tab, watching, 1.27).b == 255 and color_at(tab, idle, 1.27).b < 200
  }
}

test "a slice glows only while it's turned to the light, and the rim that it took never does" {
  // The bevel of this slice runs from 0.54 to 0.6 of the radius. Its handle is in the middle.
  tab = open_still()
  slice(tab, 30.0, 0.6)
  point_at_reading(tab, Moon(1), 1, 240.0)
  wait(800ms)
  for degrees in [250.0, 290.0] {
    expect is_like(color_at(tab, degrees, 0.61), color.of(:too_bright))
    expect color_at(tab, degrees, 0.95).r < 120
  }

  point_at_reading(tab, Moon(1), 1, 60.0)
  expect glow(tab) == "......RRRRRR"
  expect color_at(tab, 110.0, 0.61).r < 60
}
