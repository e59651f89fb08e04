// What the page tests share.
import json
import test_tabs { BrowserTab, TestColor, css, open_blank_tab, wait }
import ./paint/color { Color }
import ./paint/plot { Plot }
import ./paint/stage { Stage }
import ./rules/bearing { Point }
import ./rules/light { View }
import ./rules/logbook { Logbook }
import ./rules/moons { Moon }
import ./rules/plain
import ./samples { Place, cuts_at, place_of }

// The stone doesn't spin for someone who asks for less motion, so it stays at 0°. Stet's look gives
// a touch screen larger buttons.
pub fn open_still(logbook: Str? = none, has_touch: Bool = false) -> BrowserTab {
  tab = open_blank_tab()
  if has_touch { tab.add_touch_screen() }
  if logbook is some(text) { tab.store(:local, "chisel-logbook", text) }
  tab.set_reduced_motion(true)
  tab.set_frame_rate(10)
  tab.visit("/")
  settle()
  tab
}

// Opens a moon with so many nights in, and makes each slice.
pub fn open_sliced(
  moon: Int,
  places: [Place],
  nights: Int = 1,
  has_touch: Bool = false,
) -> BrowserTab {
  logbook = "\{\"current\":{moon},\"entries\":[[{moon},\{\"nights_seen\":{nights}}]]}"
  tab = open_still(logbook: logbook, has_touch: has_touch)
  slice_all(tab, places)
  tab
}

// Gives the canvases time to be painted.
pub fn settle() { wait(200ms) }

pub fn slices(tab: BrowserTab) -> Text { tab.texts(css(".slices")).join("") }

// The game takes no clicks for a moment after the shelf has closed.
pub fn choose_moon(tab: BrowserTab, number: Int) {
  tab.click(css(".shelf li:nth-child({number}) button"))
  wait(500ms)
}

pub fn bench() -> Text { css(".bench") }

// The pixel of the stage that's toward a bearing, at a share of the blank's radius.
pub fn pixel_at(tab: BrowserTab, degrees: F64, radii: F64) -> Point {
  box = tab.bounding_box(bench())
  stage = Stage { size: Point { x: box.width, y: box.height }, turn: 0.0 }
  stage.center() + bearing.toward(degrees, distance: radii * stage.radius())
}

pub fn aim(tab: BrowserTab, degrees: F64, radii: F64) {
  at = pixel_at(tab, degrees, radii)
  tab.point_at(bench(), at.x, at.y)
}

// Presses outside the rim, drags inward and lets go.
pub fn slice(tab: BrowserTab, degrees: F64, radii: F64) {
  aim(tab, degrees, 1.1)
  tab.pointer_down()
  aim(tab, degrees, radii)
  tab.pointer_up()
}

pub fn slice_all(tab: BrowserTab, places: [Place]) {
  for (degrees, radii) in places { slice(tab, degrees, radii) }
}

// Takes the middle one of `three_in_a_row` deep enough to cut away the others, and doesn't let go.
pub fn drag_the_middle_in(tab: BrowserTab) {
  aim(tab, 90.0, 0.75)
  tab.pointer_down()
  aim(tab, 90.0, 0.3)
}

pub type Hand = mouse | finger

// Clicks or taps a pixel of the stage, and slips this many pixels to the right while it's down.
pub fn click_at(tab: BrowserTab, hand: Hand, at: Point, slip: F64 = 0.0) {
  match hand {
    :mouse => {
      tab.point_at(bench(), at.x, at.y)
      tab.pointer_down()
      if slip > 0.0 { tab.point_at(bench(), at.x + slip, at.y) }
      tab.pointer_up()
    }
    :finger => {
      tab.finger_down(bench(), at.x, at.y)
      if slip > 0.0 { tab.finger_move(bench(), at.x + slip, at.y) }
      tab.finger_up()
    }
  }
}

pub fn double_click_at(tab: BrowserTab, hand: Hand, at: Point, slip: F64 = 0.0) {
  click_at(tab, hand, at, slip: slip)
  wait(200ms)
  click_at(tab, hand, at, slip: slip)
}

pub fn press_all(tab: BrowserTab, keys: [(Str, Int)]) {
  for (key, times) in keys {
    for _ in 0..times { tab.press(key) }
  }
}

pub fn color_at(tab: BrowserTab, degrees: F64, radii: F64) -> TestColor {
  at = pixel_at(tab, degrees, radii)
  tab.color_at(bench(), at.x, at.y)
}

pub fn has_handle(tab: BrowserTab, degrees: F64, radii: F64) -> Bool {
  settle()
  color_at(tab, degrees, radii) == TestColor { r: 255, g: 255, b: 255, a: 255 }
}

pub fn graph(night: Int) -> Text { css(".night:nth-of-type({night + 1}) canvas") }

pub fn plot_of(tab: BrowserTab, moon: Moon, night: Int) -> Plot {
  box = tab.bounding_box(graph(night))
  Plot {
    size: Point { x: box.width, y: box.height },
    range: plot.range_for(moon.readings_on(night - 1)),
  }
}

pub fn point_at_reading(tab: BrowserTab, moon: Moon, night: Int, degrees: F64) {
  tab.point_at(graph(night), plot_of(tab, moon, night).x(degrees), 40.0)
}

// This holds the reading, or lets it go if it was held.
pub fn click_reading(tab: BrowserTab, moon: Moon, night: Int, degrees: F64) {
  point_at_reading(tab, moon, night, degrees)
  tab.pointer_down()
  tab.pointer_up()
}

// The middle of each separate line of lettering in a graph's left gutter, from the top down.
pub fn brightness_labels(tab: BrowserTab, night: Int) -> List<F64> {
  var lines = List<(Int, Int)>()
  for y in 0..tab.bounding_box(graph(night)).height.to_int_clamped() - 14 {
    // Each label ends in a percent sign, which one of these columns crosses all the way down.
    if not [24.0, 27.0, 29.0].any(x => tab.color_at(graph(night), x, F64(y)).a > 10) { continue }
    if lines.last()?.1 == y { lines[lines.size - 1].1 += 1 } else { lines.push((y, y + 1)) }
  }

  lines.map(((top, bottom)) => F64(top + bottom) / 2.0)
}

// Whether the label "360°" is under a graph, with clear space on each side of it.
pub fn has_whole_360_label(tab: BrowserTab, moon: Moon, night: Int) -> Bool {
  frame = plot_of(tab, moon, night)
  inked = List.filled_by(37, i => frame.x(360.0) + F64(i - 18)).filter(x => {
    [7.0, 9.0, 12.0].any(y => tab.color_at(graph(night), x, frame.bottom() + y).a > 10)
  })

  [first, .., last] = inked else return false
  20.0 <= last - first <= 30.0 and last < frame.size.x - 2.0
}

pub fn coach(tab: BrowserTab) -> List<Text> { tab.texts(css(".coach :is(h3, p)")) }

// All that the coach says of other slices.
pub fn warnings(tab: BrowserTab) -> List<Text> {
  coach(tab).filter(line => line.contains("other slice"))
}

// What each night's heading says of the readings that are too bright and too dim.
pub fn misses(tab: BrowserTab) -> List<Text> { tab.texts(css(".misses")) }

pub fn score(tab: BrowserTab) -> Text { tab.texts(css(".score")).join("") }

pub fn saved_logbook(tab: BrowserTab) -> Logbook {
  json.try_decode<Logbook>(tab.stored(:unsent, "chisel-logbook") else "") else Logbook {}
}

// The slices that are saved for the current moon.
pub fn saved_slices(tab: BrowserTab) -> List<Place> {
  book = saved_logbook(tab)
  book.entry(book.current).cuts.map(place_of)
}

// Each kept stone's count.
pub fn kept(tab: BrowserTab) -> List<Text> { tab.texts(css(".kept")) }

// They're numbered from 1.
pub fn kept_stone(number: Int) -> Text { css(".kept:nth-child({number})") }

// The count of the kept stone that's chosen, if one is.
pub fn chosen(tab: BrowserTab) -> List<Text> { tab.texts(css(".kept[aria-pressed=true]")) }

pub fn shelf_label(tab: BrowserTab, moon: Int) -> Text {
  tab.click("Moons")
  label = tab.texts(css(".shelf small"))[moon - 1]
  tab.press("escape")
  wait(500ms)
  label
}

pub fn legend(tab: BrowserTab) -> Text { tab.texts(css(".legend li:not(.curve)")).join(", ") }

pub fn is_like(pixel: TestColor, tint: Color) -> Bool {
  apart = Color { red: F64(pixel.r), green: F64(pixel.g), blue: F64(pixel.b) } - tint
  pixel.a > 40 and apart.red.abs() + apart.green.abs() + apart.blue.abs() < 75.0
}

// Reads each reading's color off a night's graph: `.` fits, `v` is too bright and `^` is too dim.
pub fn verdicts(tab: BrowserTab, moon: Moon, night: Int) -> Text {
  verdicts_from(tab, moon, night, 0)
}

// Reads on from 0° or from 360°, as far as the end of the turn or of the graph.
pub fn verdicts_from(tab: BrowserTab, moon: Moon, night: Int, start: Int) -> Text {
  frame = plot_of(tab, moon, night)
  moon.readings_on(night - 1)
    .filter(reading => start + reading.view.turn <= 390)
    .map(reading => {
      // The curve may cross one end of the bar, but not both.
      pixels = [-1, 1].map(side => {
        at = frame.place(
          start + reading.view.turn,
          reading.brightness + side * reading.margin * 3 / 4,
        )
        tab.color_at(graph(night), at.x + 3.0, at.y)
      })

      if pixels.any(pixel => is_like(pixel, color.of(:fits))) { return "." }
      if pixels.any(pixel => is_like(pixel, color.of(:too_bright))) { return "v" }
      if pixels.any(pixel => is_like(pixel, color.of(:too_dim))) { "^" } else { "?" }
    })
    .join("")
}

// Reads the rim's color every 30°, clockwise from 15°: red, green or blue if it glows, or else a
// dot.
pub fn glow(tab: BrowserTab) -> Text {
  wait(800ms)
  List
    .filled_by(12, i => {
      pixel = color_at(tab, 15.0 + 30.0 * F64(i), 0.95)
      if pixel.r > pixel.g + 30 { return "R" }
      if pixel.g > pixel.r + 25 and pixel.g > pixel.b { return "G" }
      if pixel.b > pixel.r + 40 { "B" } else { "." }
    })
    .join("")
}

// How bright the plain stone with these slices is, at an angle on a night's graph.
pub fn plain_brightness(moon: Moon, night: Int, places: [Place], degrees: Int) -> Int {
  view = View { telescope: moon.nights[night - 1].telescope, turn: bearing.wrap(degrees) }
  plain.brightness(plain.carve(cuts_at(places)), view)
}

// The greatest opacity of a tint where the curve of these slices should be, in a patch that's large
// enough to catch a dot.
pub fn curve_opacity(
  tab: BrowserTab,
  moon: Moon,
  night: Int,
  places: [Place],
  degrees: Int,
  tint: Color,
) -> Int {
  at = plot_of(tab, moon, night).place(degrees, plain_brightness(moon, night, places, degrees))
  pixels = List.filled_by(
    15,
    i => tab.color_at(graph(night), at.x + F64(i % 5 - 2), at.y + F64(i / 5 - 1)),
  )
  pixels.filter(pixel => is_like(pixel, tint)).map(pixel => pixel.a).max() else 0
}
