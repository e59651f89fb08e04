// Pip has two nights, and nearly every other moon has three. These read all three back. The
// expected marks and figures come from the plain stone in rules/plain.tests.
import test_tabs { BrowserTab, css }
import ../helpers {
  aim, coach, color_at, glow, graph, is_like, legend, misses, open_sliced, open_still, plot_of,
  point_at_reading, settle, slice, verdicts,
}
import ../paint/color
import ../rules/bearing
import ../rules/light { View }
import ../rules/moons { Moon }
import ../rules/plain
import ../samples { cuts_at, two_faces }

with test_tabs

fn look_at_every_night(tab: BrowserTab) {
  tab.click("Look now")
  tab.click("Look now")
  settle()
}

test "each of three nights has its own count, and together they make the score" {
  tab = open_sliced(3, two_faces)
  expect tab.texts(css(".count")) == ["22 of 24 fit"]
  expect legend(tab) == "22 fit, 2 too bright, 0 too dim, 48 to come"
  tab.click("Look now")
  expect tab.texts(css(".count")) == ["22 of 24 fit", "21 of 24 fit"]
  expect legend(tab) == "43 fit, 5 too bright, 0 too dim, 24 to come"
  tab.click("Look now")
  expect tab.texts(css(".count")) == ["22 of 24 fit", "21 of 24 fit", "19 of 24 fit"]
  expect legend(tab) == "62 fit, 7 too bright, 3 too dim, 0 to come"
  expect tab.texts(css(".score")) == ["62 of 72 readings fit"] and tab.count(css(".fits")) == 0
  expect tab.count(css(".pips i")) == 72 and tab.count(css(".pips .part-fitting")) == 62
  expect tab.count(css(".pips .part-too_bright")) == 7
    and tab.count(css(".pips .part-too_dim")) == 3

  slice(tab, 200.0, 0.74)
  expect tab.texts(css(".count.fits")) == ["24 of 24 fit", "24 of 24 fit", "24 of 24 fit"]
  expect coach(tab)[1].starts_with("All 72 readings fit, with 3 slices.")
}

test "a heading's misses count each reading once, and a night that hasn't come has none" {
  tab = open_still()
  expect misses(tab) == ["▼ 6 ▲ 0"] and not tab.has_text(css(".awaited"), "▼")

  // Night 2 is too bright at 30°, so its graph has seven red marks.
  tab.click("Look now")
  expect misses(tab) == ["▼ 6 ▲ 0", "▼ 6 ▲ 3"]
  expect tab.name_of(css(".night:nth-of-type(3) .misses")) == "6 too bright, 3 too dim"
}

test "the headings' misses follow a stroke but not a preview, and come back if it's dropped" {
  tab = open_sliced(3, two_faces)
  look_at_every_night(tab)
  before = misses(tab)
  expect before == ["▼ 2 ▲ 0", "▼ 3 ▲ 0", "▼ 2 ▲ 3"]
  aim(tab, 200.0, 0.74)
  expect misses(tab) == before

  aim(tab, 200.0, 1.1)
  tab.pointer_down()
  aim(tab, 200.0, 0.74)
  expect misses(tab) == ["▼ 0 ▲ 0", "▼ 0 ▲ 0", "▼ 0 ▲ 0"]
  tab.press("escape")
  expect misses(tab) == before
}

test "each of three graphs has its own title, readings and curve" {
  tab = open_sliced(3, two_faces)
  look_at_every_night(tab)
  expect tab.texts(css(".night h3")) == ["Night 1", "Night 2", "Night 3"]
  expect tab.texts(css(".night small"))
    == [10, 60, 100].map(degrees => "seen {degrees}° from the sun's direction")

  expect verdicts(tab, Moon(3), 1) == "...........v...........v"
  expect verdicts(tab, Moon(3), 2) == ".......v..............vv"
  expect verdicts(tab, Moon(3), 3) == ".....v.^^^.v............"

  // These turns are between the bars.
  polygon = plain.carve(cuts_at(two_faces))
  for (night, telescope) in [(1, 280), (2, 210), (3, 10)] {
    for turn in [20, 130, 250] {
      view = View { telescope: bearing.wrap(telescope), turn: bearing.wrap(turn) }
      at = plot_of(tab, Moon(3), night).place(turn, plain.brightness(polygon, view))
      expect is_like(tab.color_at(graph(night), at.x, at.y), color.sunlight)
    }
  }
}

test "pointing at the third night gives its figures, its telescope and its glow" {
  tab = open_sliced(3, [])
  look_at_every_night(tab)

  // The telescope is at 10°, so of the blank's lit side it sees the facets from 285° to 355°.
  point_at_reading(tab, Moon(3), 3, 15.0)
  expect coach(tab)[..2] == [
    "Night 3 at 15°: your model is too dim",
    "The telescope read 55.2% ± 6.9. Yours gives 30.2%, from 15 glowing facets.",
  ]
  expect glow(tab) == ".........BBB"
  expect tab.texts(css(".watched h3")) == ["Night 3"]
  expect color_at(tab, 10.0, 1.27).b == 255 and color_at(tab, 210.0, 1.27).b < 200
}

test "each night's telescope appears with it, and the stage then watches from there" {
  tab = open_sliced(3, [])
  expect color_at(tab, 280.0, 1.27).b == 255 and color_at(tab, 10.0, 1.27).b < 100
  look_at_every_night(tab)
  expect color_at(tab, 10.0, 1.27).b == 255 and 100 < color_at(tab, 210.0, 1.27).b < 200
}

test "a screen reader hears the reading of the night that it's on" {
  tab = open_sliced(3, [])
  look_at_every_night(tab)
  tab.press_in(graph(3), "right")
  tab.press("right")
  expect tab.attribute(graph(3), "aria-valuetext")
    == "Night 3 at 15°: your model is too dim. The telescope read 55.2% ± 6.9. Yours gives 30.2%, from 15 glowing facets."
}
