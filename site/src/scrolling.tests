// What stays in view when an upright page is scrolled.
import test_tabs { BrowserTab, css }
import ./helpers { bench, coach, four_faces, graph, is_within, open_sliced, settle, slice }

with test_tabs

data Screen { tab: BrowserTab, width: Int, height: Int }

fn Screen.new(tab: BrowserTab, width: Int, height: Int) -> Screen {
  tab.resize(width, height)
  Screen { tab, width, height }
}

fn Screen.scroll_by(self, pixels: F64) {
  @tab.scroll_by(bench(), 0.0, pixels)
  settle()
}

fn Screen.scroll_to_bottom(self) { @scroll_by(5000.0) }

// Whether it's wholly in the window, and neither the stone nor the coach is over any of it.
fn Screen.shows(self, target: Str) -> Bool {
  box = @tab.bounding_box(target)
  covers = @tab.bounding_boxes(css(".bench, .coach")).filter(cover => cover != box)
  is_within(box, @width, @height) and not covers.any(cover => cover.overlaps(box))
}

fn Screen.shows_stone_and_coach(self) -> Bool { @shows(bench()) and @shows(css(".coach")) }

// Scrolls until the graph is just under the coach, or as near to that as the page goes.
fn Screen.expect_graph_can_be_seen(self, night: Int) {
  @scroll_to_bottom()
  panel = @tab.bounding_box(css(".coach"))
  @scroll_by(@tab.bounding_box(graph(night)).y - panel.y - panel.height - 2.0)
  expect @shows(graph(night)) and @shows_stone_and_coach()
}

test "at the bottom of an upright page, I can see what a slice cut away, each graph and the focus" {
  set_time_limit(5m)
  (width, height) = each((360, 660), (320, 568), (700, 760), (768, 1024))
  tab = open_sliced(6, four_faces)
  screen = Screen(tab, width, height)
  for _ in 0..2 { tab.click("Look now") }
  screen.scroll_to_bottom()
  slice(tab, 50.0, 0.25)
  expect coach(tab) == ["That cut away 1 other slice. Undo brings it back."]
  expect screen.shows_stone_and_coach() and screen.shows(graph(3))
  for night in 1..=3 { screen.expect_graph_can_be_seen(night) }

  tab.focus(graph(3))
  for target in [graph(2), graph(1), "Swap sides", "Radar hint", "Fresh stone", "Undo", "Spin"] {
    tab.press("shift+tab")
    expect tab.is_focused(target) and screen.shows(target) and screen.shows_stone_and_coach()
  }
}

test "at the bottom of an upright page, I can see that I've won, and go on" {
  tab = open_sliced(1, [])
  screen = Screen(tab, 360, 660)
  screen.scroll_to_bottom()
  slice(tab, 120.0, 0.56)
  expect coach(tab)[0] == "You've carved Pip!" and screen.shows_stone_and_coach()
  expect tab.bounding_box(css("h1")).y < -100.0

  // This presses just where the button is, and fails if anything else is there.
  (panel, button) = (tab.bounding_box(css(".coach")), tab.bounding_box("Next moon"))
  expect is_within(button, 360, 660) and panel.overlaps(button)
  tab.point_at("Next moon", 10.0, 10.0)
  expect tab.bounding_box("Next moon") == button
  tab.pointer_down()
  tab.pointer_up()
  expect tab.texts(css("h2")) == ["Biscuit"]
}
