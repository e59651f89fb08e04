// The sizes at which the styles change, and what else the layout tests share.
import test_tabs { BoundingBox, BrowserTab, css }

const styles: Str = embed "../../layouts.css"

// Each size at which layouts.css changes something. Those that end in `_wide` are for landscape.
pub table Edge       | feature: Str | rems: F64 {
  tallest_coach      | "max-width"  | 23.0
  phone_begins       | "min-width"  | 23.4
  phone_ends         | "max-width"  | 36.0
  icon_tools         | "max-width"  | 40.0
  tallest_coach_wide | "max-width"  | 46.0
  small_tools        | "max-width"  | 48.0
  small_words        | "max-width"  | 68.0
  two_row_tray_wide  | "max-width"  | 73.0
  small_tools_wide   | "max-width"  | 79.0
  close_tools        | "max-width"  | 86.0
  sticky_coach       | "min-height" | 30.0
  low_layout         | "max-height" | 34.0
}

// The last whole pixel on its smaller side, and the first on its larger.
pub fn Edge.below(self) -> Int {
  pixels = 16.0 * @rems
  if @feature.starts_with("max") {
    pixels.floor().to_int_clamped()
  } else {
    pixels.ceil().to_int_clamped() - 1
  }
}

pub fn Edge.above(self) -> Int { @below() + 1 }

expect Edge.phone_begins.above() == 375 and Edge.phone_ends.below() == 576

test "the edges are just those that layouts.css has" {
  var found = Set<Text>()
  for query in styles.lines().filter(line => line.starts_with("@media")) {
    for condition in query.split('(') {
      (feature, size) = condition.cut(':')
      if not feature.ends_with("width") and not feature.ends_with("height") { continue }
      rems = (size else "").cut_text("rem").0.trim().to_float() else panic("it isn't in rems")
      found.add("{feature} {rems}")
    }
  }

  expect found == Set.of(Edge.all.map(edge => "{edge.feature} {edge.rems}"))
}

// A least width and a height, from which to widen the window: upright at first, wide, and low.
pub const sweeps: List<(Int, Int)> = [
  (321, 1200), (Edge.phone_ends.above(), 568), (Edge.phone_ends.above(), 360),
]

// No layout makes them smaller than this, in pixels, so what's painted is tested from here up.
pub const least_stage_width = 269.0
pub const least_stage_height = 206.0
pub const least_graph_height = 56.0

pub fn is_within(box: BoundingBox, width: Int, height: Int) -> Bool {
  box.x >= 0.0
    and box.x + box.width <= F64(width)
    and box.y >= 0.0
    and box.y + box.height <= F64(height)
}

pub fn are_apart(boxes: [BoundingBox]) -> Bool {
  boxes.all(box => boxes.count(other => other.overlaps(box)) == 1)
}

// Each heading keeps to one line, and no part of it is cut off or covers another.
pub fn expect_whole_headings(tab: BrowserTab) {
  expect not tab.overflows_horizontally(css("html, .night header, .night header > *"))
  expect tab.bounding_boxes(css(".night small")).all(words => words.height < 22.0)
  expect are_apart(tab.bounding_boxes(css(".night header > *")))
}
