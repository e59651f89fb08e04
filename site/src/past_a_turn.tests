// What a graph shows from 360° to 390°.
import test_tabs { BrowserTab, css, wait }
import ./helpers {
  coach, graph, has_handle, has_whole_360_label, open_sliced, open_still, plot_of, point_at_reading,
  settle, verdicts, verdicts_from,
}
import ./rules/moons { Moon }

with test_tabs

fn click_at(tab: BrowserTab, degrees: F64) {
  point_at_reading(tab, Moon(1), 1, degrees)
  tab.pointer_down()
  tab.pointer_up()
}

// The columns of Pip's first graph that have at least this opacity, so far down from their tops.
// `aside` leads from a column's middle, in degrees.
fn columns_inked(tab: BrowserTab, aside: F64, y: F64, opacity: Int) -> List<Int> {
  frame = plot_of(tab, Moon(1), 1)
  List.filled_by(27, i => 15 * Int(i)).filter(degrees => {
    x = frame.x(F64(degrees) + aside)
    [x - 0.5, x + 0.5].any(it => tab.color_at(graph(1), it, y).a >= opacity)
  })
}

fn lit(tab: BrowserTab) -> List<Int> { columns_inked(tab, 4.0, 3.0, 15) }

fn outlined(tab: BrowserTab) -> List<Int> { columns_inked(tab, 2.5, 1.0, 70) }

fn with_playhead(tab: BrowserTab) -> List<Int> { columns_inked(tab, 0.0, 3.0, 55) }

test "Pip's first graph has a 360° label and three more green bars, which are the first three" {
  tab = open_still()
  expect has_whole_360_label(tab, Moon(1), 1) and verdicts_from(tab, Moon(1), 1, 360) == "..."

  point_at_reading(tab, Moon(1), 1, 360.0)
  expect coach(tab)[..2] == [
    "Night 1 at 0°: your model fits",
    "The telescope read 99.0% ± 6.1. Yours gives 98.4%, from 34 glowing facets.",
  ]

  tab.point_at(graph(1), tab.bounding_box(graph(1)).width - 1.0, 40.0)
  expect coach(tab)[0] == "Night 1 at 30°: your model fits"
  expect coach(tab)[1].starts_with("The telescope read 92.6% ± 7.0.")
  wait(1s)
  expect lit(tab) == [30, 390] and with_playhead(tab) == [30, 390] and outlined(tab).is_empty()
}

test "pointing at the graph's right edge turns the stone to 30°" {
  tab = open_sliced(1, [(60.0, 0.6)])
  tab.point_at(graph(1), tab.bounding_box(graph(1)).width - 1.0, 40.0)
  wait(1s)
  expect has_handle(tab, 90.0, 0.6)
}

test "a click at 375° holds both columns, and one at 15° lets both go" {
  set_time_limit(2m)
  tab = open_still()
  click_at(tab, 375.0)
  tab.hover(css("h1"))
  wait(1s)
  expect coach(tab)[0] == "Night 1 at 15°: your model fits"
  expect tab.attribute(graph(1), "aria-valuenow") == "15"
  expect outlined(tab) == [15, 375] and with_playhead(tab) == [15, 375]

  click_at(tab, 15.0)
  tab.hover(css("h1"))
  settle()
  expect lit(tab).is_empty() and coach(tab)[0].starts_with("Cut the stone")
}

test "Right steps from 345° to 0°, and meets each reading once" {
  tab = open_still()
  click_at(tab, 345.0)
  wait(1s)
  expect outlined(tab) == [345] and with_playhead(tab) == [345]
  for degrees in [0, 15, 30, 45] {
    tab.press("right")
    expect coach(tab)[0].starts_with("Night 1 at {degrees}°:")
  }
}

test "bars past a full turn have the colors that they have a turn earlier" {
  tab = open_still(logbook: `{"current":3,"entries":[[3,{"nights_seen":3}]]}`)
  marks = [1, 2, 3].map(night => verdicts_from(tab, Moon(3), night, 360))
  for i, repeated in marks {
    expect repeated == verdicts(tab, Moon(3), i + 1).first_bytes(3)
  }

  expect [".", "v", "^"].all(mark => marks.join("").contains(mark))
}
