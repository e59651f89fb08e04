// How each layout shares out the window, and what's on the screen at once.
import test_tabs { BoundingBox, BrowserTab, css }
import ../helpers {
  bench, brightness_labels, curve_opacity, graph, kept, kept_stone, open_sliced, open_still, settle,
  slice, slice_all,
}
import ../paint/color
import ../rules/moons { Moon }
import ../samples { gouged_tooth }
import ./screens {
  Edge, are_apart, expect_whole_headings, is_within, least_graph_height, least_stage_height,
  least_stage_width, sweeps,
}

with test_tabs

fn open_with_three_kept(width: Int, height: Int, has_touch: Bool) -> BrowserTab {
  tab = open_sliced(6, [], nights: 3, has_touch: has_touch)
  tab.resize(width, height)
  for degrees in [0.0, 120.0, 240.0] {
    slice(tab, degrees, 0.6)
    tab.press("k")
  }

  expect kept(tab).size == 3
  tab
}

fn has_size(box: BoundingBox, size: (Int, Int)) -> Bool {
  box.width.is_near(F64(size.0), 1.0) and box.height.is_near(F64(size.1), 1.0)
}

test "each layout gives the stage and the coach their sizes" {
  tab = open_sliced(3, [])
  for (window, stage_size, coach_size, is_side_by_side) in [
    ((1280, 800), (671, 580), (671, 100), false),
    ((844, 390), (407, 310), (407, 110), true),
    ((768, 1024), (748, 389), (748, 100), false),
    ((390, 700), (284, 220), (370, 94), false),
    ((360, 660), (340, 216), (340, 148), false),
  ] {
    tab.resize(window.0, window.1)
    (stage, panel) = (tab.bounding_box(bench()), tab.bounding_box(css(".coach")))
    expect has_size(stage, stage_size) and has_size(panel, coach_size)
    expect (panel.y == stage.y and panel.x > stage.x + stage.width) == is_side_by_side
  }
}

test "on a phone, either way up, the stage and the first graph are both in view" {
  tab = open_still()
  for (width, height) in [(360, 800), (844, 390)] {
    tab.resize(width, height)
    settle()
    (stage, first_graph) = (tab.bounding_box(bench()), tab.bounding_box(graph(1)))
    expect not tab.overflows_horizontally(css("html")) and not stage.overlaps(first_graph)
    expect stage.height > 250.0 and first_graph.y + first_graph.height <= F64(height)
  }
}

test "on a phone, the stone, the coach, three graphs and every control are on the screen at once" {
  set_time_limit(3m)
  (width, height, has_touch) = each((390, 700, true), (390, 700, false), (375, 667, true))
  tab = open_with_three_kept(width, height, has_touch)
  tab.click("Fresh stone")
  slice_all(tab, gouged_tooth)
  expect tab.texts(css(".slices")) == ["4 slices"]

  for is_comparing in [true, false] {
    tab.click(kept_stone(2))
    boxes = tab.bounding_boxes(css("canvas, .coach, .scoreboard, button"))
    expect boxes.all(box => is_within(box, width, height)) and are_apart(boxes)
    expect tab.is_visible("kept stone") == is_comparing and tab.is_visible("Use") == is_comparing
  }

  settle()
  expect_whole_headings(tab)
  for night in 1..=3 { expect brightness_labels(tab, night).size >= 2 }
  expect curve_opacity(tab, Moon(6), 1, gouged_tooth, 45, color.sunlight) > 200
  for turn in [130, 310] {
    expect 40 < curve_opacity(tab, Moon(6), 1, gouged_tooth, turn, color.sunlight) < 110
  }
}

test "on the smallest phone, Swap sides and the kept stones can be reached without scrolling sideways" {
  tab = open_with_three_kept(320, 568, true)
  for button in ["Swap sides", kept_stone(3), "Discard", "Keep", kept_stone(1), "Use"] {
    expect is_within(tab.bounding_box(button), 320, 568)
    tab.click(button)
    expect not tab.overflows_horizontally(css("html"))
  }

  expect tab.texts(css(".slices")) == ["1 slice"] and kept(tab).size == 3
}

test "at any width, the controls stay in their rows, and the stage and the graphs keep their room" {
  set_time_limit(5m)
  tab = open_with_three_kept(1280, 800, each(true, false))
  tab.click(kept_stone(1))
  for (least_width, height) in sweeps {
    for width in least_width..=Edge.close_tools.above() by 32 {
      tab.resize(width, height)
      expect not tab.overflows_horizontally(css("html, .toolbar, .record, .tray, .kept"))
      expect tab.bounding_boxes(css(".night canvas")).all(box => box.height >= least_graph_height)
      stage = tab.bounding_box(bench())
      expect stage.width >= least_stage_width and stage.height >= least_stage_height
    }
  }
}

test "Pause and Spin never move the stone, and the tools make one row on a laptop" {
  set_time_limit(3m)
  tab = open_still()
  for width in Edge.small_words.below()..=Edge.close_tools.below() + 32 by 8 {
    tab.resize(width, 800)
    stage = tab.bounding_box(bench())
    tab.press("p")
    expect tab.bounding_box(bench()) == stage
    if width >= 1200 { expect tab.bounding_box(css(".toolbar")).height < 40.0 }
  }
}
