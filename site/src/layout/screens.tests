// What the layout tests share.
import test_tabs { BoundingBox, BrowserTab, css }

pub fn is_within(box: BoundingBox, width: Int, height: Int) -> Bool {
  box.x >= 0.0
    and box.x + box.width <= F64(width)
    and box.y >= 0.0
    and box.y + box.height <= F64(height)
}

pub fn are_apart(boxes: [BoundingBox]) -> Bool {
  boxes.all(box => boxes.count(other => other.overlaps(box)) == 1)
}

// Each heading keeps to one line, and no part of it is cut off or covers another.
pub fn expect_whole_headings(tab: BrowserTab) {
  expect not tab.overflows_horizontally(css("html, .night header, .night header > *"))
  expect tab.bounding_boxes(css(".night small")).all(words => words.height < 22.0)
  expect are_apart(tab.bounding_boxes(css(".night header > *")))
}
