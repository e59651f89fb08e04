// What stays in view when an upright page is scrolled.
import random
import test_tabs { BrowserTab, css }
import ../helpers { bench, coach, graph, kept_stone, open_sliced, settle, slice }
import ../samples { four_faces, took_one }
import ./screens { Edge, is_within }

with test_tabs

data Screen { tab: BrowserTab, width: Int, height: Int }

fn Screen.new(tab: BrowserTab, width: Int, height: Int) -> Screen {
  tab.resize(width, height)
  Screen { tab, width, height }
}

fn Screen.scroll_by(self, pixels: F64) {
  @tab.scroll_by(bench(), 0.0, pixels)
  settle()
}

fn Screen.scroll_to_bottom(self) { @scroll_by(5000.0) }

// Whether it's wholly in the window, and neither the stone nor the coach is over any of it.
fn Screen.shows(self, target: Str) -> Bool {
  box = @tab.bounding_box(target)
  covers = @tab.bounding_boxes(css(".bench, .coach")).filter(cover => cover != box)
  is_within(box, @width, @height) and not covers.any(cover => cover.overlaps(box))
}

fn Screen.shows_stone_and_coach(self) -> Bool { @shows(bench()) and @shows(css(".coach")) }

// Scrolls until the graph is just under the coach, or as near to that as the page goes.
fn Screen.expect_graph_can_be_seen(self, night: Int) {
  @scroll_to_bottom()
  panel = @tab.bounding_box(css(".coach"))
  @scroll_by(@tab.bounding_box(graph(night)).y - panel.y - panel.height - 2.0)
  expect @shows(graph(night)) and @shows_stone_and_coach()
}

test "at the bottom of an upright page, I can see what a slice cut away, each graph and the focus" {
  set_time_limit(5m)
  (width, height) = each((360, 660), (320, 568), (700, 760), (768, 1024))
  tab = open_sliced(6, four_faces)
  screen = Screen(tab, width, height)
  for _ in 0..2 { tab.click("Look now") }
  screen.scroll_to_bottom()
  slice(tab, 50.0, 0.25)
  expect coach(tab) == [took_one]
  expect screen.shows_stone_and_coach() and screen.shows(graph(3))
  for night in 1..=3 { screen.expect_graph_can_be_seen(night) }

  tab.focus(graph(3))
  for target in [graph(2), graph(1), "Swap sides", "Radar hint", "Fresh stone", "Undo", "Spin"] {
    tab.press("shift+tab")
    expect tab.is_focused(target) and screen.shows(target) and screen.shows_stone_and_coach()
  }
}

test "at the bottom of an upright page, I can see that I've won, and go on" {
  tab = open_sliced(1, [])
  screen = Screen(tab, 360, 660)
  screen.scroll_to_bottom()
  slice(tab, 120.0, 0.56)
  expect coach(tab)[0] == "You've carved Pip!" and screen.shows_stone_and_coach()
  expect tab.bounding_box(css("h1")).y < -100.0

  // This presses just where the button is, and fails if anything else is there.
  (panel, button) = (tab.bounding_box(css(".coach")), tab.bounding_box("Next moon"))
  expect is_within(button, 360, 660) and panel.overlaps(button)
  tab.point_at("Next moon", 10.0, 10.0)
  expect tab.bounding_box("Next moon") == button
  tab.pointer_down()
  tab.pointer_up()
  expect tab.texts(css("h2")) == ["Biscuit"]
}

// Three graphs, a kept stone that's chosen, and every tool but Redo.
fn open_crowded() -> BrowserTab {
  tab = open_sliced(6, four_faces)
  for button in ["Look now", "Look now", "Keep", kept_stone(1)] { tab.click(button) }
  tab.hover(css("h1"))
  tab
}

// Each width is tried in the shortest window that's upright, and in a taller one.
const widths: List<Int> = [
  320,
  Edge.tallest_coach.below(),
  Edge.tallest_coach.above(),
  Edge.phone_begins.below(),
  Edge.phone_begins.above(),
  480,
  Edge.phone_ends.below(),
  Edge.phone_ends.above(),
  Edge.small_tools.above(),
  Edge.small_words.above(),
]

test "at any upright size and however far I scroll, the stone and the coach are in view" {
  set_time_limit(5m)
  var rng = random.new(1)
  tab = open_crowded()
  for width in widths {
    for height in [0, rng.below(500)].map(extra => max(568, width) + extra) {
      screen = Screen(tab, width, height)
      screen.scroll_by(-5000.0)
      for pixels in [0, 20, 20, 30, rng.below(300), 5000] {
        screen.scroll_by(F64(pixels))
        expect screen.shows_stone_and_coach()
      }

      for night in 1..=3 { screen.expect_graph_can_be_seen(night) }
    }
  }
}

test "at any upright size, neither the stone nor the coach covers what Tab has reached" {
  set_time_limit(5m)
  (tab, key) = (open_crowded(), each("tab", "shift+tab"))
  (first, last) = if key == "tab" { ("Moons", "Discard") } else { ("Discard", "Moons") }
  for width in widths {
    screen = Screen(tab, width, max(568, width))
    tab.focus(first)
    screen.scroll_to_bottom()
    while not tab.is_focused(last) {
      tab.press(key)
      expect screen.shows(css(":focus")) and screen.shows_stone_and_coach()
    }
  }
}
