import test_tabs { css }
import ../helpers {
  aim, coach, double_click_at, graph, kept, open_sliced, open_still, pixel_at, saved_slices, score,
  slice,
}
import ../samples { four_faces, lopsided, took_three }

with test_tabs

test "a kept stone is counted over the nights that have come, whatever my stone does" {
  tab = open_sliced(6, four_faces)
  expect kept(tab).is_empty()
  tab.click("Keep")
  expect kept(tab) == ["9 of 24 fit"] and tab.is_disabled("Keep")
  tab.click("Look now")
  expect kept(tab) == ["22 of 48 fit"]
  tab.click("Swap sides")
  expect score(tab) == "11 of 72 readings fit" and kept(tab) == ["22 of 48 fit"]
  tab.click("Swap sides")
  expect tab.is_disabled("Keep")
}

test "a kept stone shows its own outline" {
  tab = open_sliced(2, [(90.0, 0.7)])
  tab.click("Keep")
  tab.click("Swap sides")
  corners = tab.attribute(css(".kept polygon"), "points") else ""
  expect corners.contains(" 70.0,-71.4") and not corners.contains("-70.0,71.4")
}

test "K drops the stroke that's under way, and keeps the stone without it" {
  tab = open_sliced(3, [(90.0, 0.7)])
  aim(tab, 0.0, 0.5)
  tab.pointer_down()
  tab.press("k")
  tab.pointer_up()
  expect saved_slices(tab) == [(90.0, 0.7)] and kept(tab).size == 1 and tab.is_disabled("Keep")
}

test "an uncut stone can't be kept, and K leaves its first stroke alone" {
  tab = open_still()
  expect tab.is_disabled("Keep")
  aim(tab, 90.0, 0.6)
  tab.pointer_down()
  tab.press("k")
  tab.pointer_up()
  expect kept(tab).is_empty() and saved_slices(tab) == [(90.0, 0.6)]
}

test "Keep leaves the coach's message and a held reading, and Undo leaves the kept stone" {
  tab = open_sliced(3, lopsided)
  double_click_at(tab, :mouse, pixel_at(tab, 270.0, 0.3))
  tab.click(graph(1))
  tab.click("Keep")
  expect coach(tab)[0].starts_with("Night 1 at")
  tab.press("escape")
  expect coach(tab) == [took_three]
  tab.click("Undo")
  expect saved_slices(tab).size == 4
  expect tab.stored(:unsent, "chisel-kept") == `{"by_moon":[[3,[[{"facing":90,"reach":3000}]]]]}`
}

test "a stone that's kept when nothing can be saved outlasts the next move" {
  tab = open_sliced(3, [(90.0, 0.7)])
  tab.click("Keep")
  tab.set_storage_full(true)
  for degrees in [0.0, 180.0] {
    slice(tab, degrees, 0.7)
    tab.press("k")
  }

  slice(tab, 270.0, 0.7)
  expect kept(tab).size == 3
}
