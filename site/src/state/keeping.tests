// Comparing, using and discarding kept stones. The curves and the outline that are expected come
// from the plain stone in rules/plain.tests.
import test_tabs { BrowserTab, wait }
import ../helpers {
  aim, choose_moon, chosen, coach, color_at, graph, is_like, kept, kept_stone, open_sliced,
  open_still, plot_of, point_at_reading, saved_cuts, score, settle, shelf_label, slice,
}
import ../paint/color { Color }
import ../rules/bearing
import ../rules/light { View }
import ../rules/moons { Moon }
import ../rules/plain

with test_tabs

const four_faces = Moon(6).asteroid.cuts()[..4]

// Old Tooth has two nights in. Four of its faces are kept, and my stone is their opposite.
fn open_swapped() -> BrowserTab {
  tab = open_sliced(6, four_faces.map(cut => (F64(cut.facing), F64(cut.reach) / 10_000.0)))
  for button in ["Keep", "Look now", "Swap sides"] { tab.click(button) }
  tab
}

// Whether each of seven pixels in a row has a tint, where the curve of these cuts should be.
fn along_curve(tab: BrowserTab, night: Int, cuts: [Cut], tint: Color) -> List<Bool> {
  (frame, telescope) = (plot_of(tab, Moon(6), night), Moon(6).nights[night - 1].telescope)
  ends = [80, 85].map(turn => {
    frame.place(turn, plain.brightness(plain.carve(cuts), View {
      telescope,
      turn: bearing.wrap(turn),
    }))
  })

  List.filled_by(7, i => {
    at = ends[0] + (ends[1] - ends[0]) * (F64(i) / 6.0)
    is_like(tab.color_at(graph(night), at.x, at.y), tint)
  })
}

test "a chosen stone's curve is dotted on each graph, beside my solid one, until it's used" {
  tab = open_swapped()
  expect not tab.is_visible("Use") and not tab.is_visible("kept stone")
  tab.click(kept_stone(1))
  settle()
  expect score(tab) == "11 of 72 readings fit" and tab.is_visible("kept stone")
  for night in [1, 2] {
    dots = along_curve(tab, night, four_faces, color.rival)
    expect dots.has(true) and dots.has(false)
  }

  expect not along_curve(tab, 2, four_faces.map(cut => cut.opposite()), color.sunlight).has(false)

  tab.click("Use")
  settle()
  expect score(tab) == "22 of 72 readings fit" and kept(tab) == ["22 of 48 fit"]
  expect chosen(tab).is_empty() and not tab.is_visible("kept stone")
  for night in [1, 2] {
    expect not along_curve(tab, night, four_faces, color.sunlight).has(false)
  }

  tab.click("Undo")
  expect score(tab) == "11 of 72 readings fit" and kept(tab) == ["22 of 48 fit"]
}

// Whether there are dots along a slice that's 0.6 from the axle.
fn has_dots_facing(tab: BrowserTab, degrees: F64) -> Bool {
  wait(1s)
  List.filled_by(8, i => 10.0 + F64(i) / 2.0).any(aside => {
    is_like(color_at(tab, degrees + aside, 0.6 / aside.to_radians().cos()), color.rival)
  })
}

test "a chosen stone's outline turns with my stone, and stays while I carve" {
  tab = open_sliced(1, [(30.0, 0.6)])
  for button in ["Keep", "Fresh stone", kept_stone(1)] { tab.click(button) }
  slice(tab, 200.0, 0.8)
  expect has_dots_facing(tab, 30.0)
  point_at_reading(tab, Moon(1), 1, 60.0)
  expect has_dots_facing(tab, 90.0) and not has_dots_facing(tab, 30.0)
  tab.click(kept_stone(1))
  expect not has_dots_facing(tab, 90.0)
}

// This goes on from `open_swapped`, and keeps three stones.
fn open_with_three() -> BrowserTab {
  tab = open_swapped()
  for button in ["Keep", "Fresh stone"] { tab.click(button) }
  slice(tab, 0.0, 0.6)
  tab.click("Keep")
  tab
}

fn out_of_48(counts: [Int]) -> List<Text> { counts.map(count => "{count} of 48 fit") }

test "a fourth stone is kept only once one is discarded, and Undo takes back neither" {
  tab = open_with_three()
  slice(tab, 90.0, 0.7)
  tab.press("k")
  expect tab.is_disabled("Keep") and kept(tab) == out_of_48([22, 11, 8])
  for button in [kept_stone(2), "Discard", "Keep"] { tab.click(button) }
  expect kept(tab) == out_of_48([22, 8, 7]) and chosen(tab).is_empty()
  tab.click("Undo")
  expect saved_cuts(tab) == [(0, 6000)] and kept(tab) == out_of_48([22, 8, 7])
  for button in [kept_stone(1), "Discard"] { tab.click(button) }
  expect tab.is_enabled("Redo") and kept(tab) == out_of_48([8, 7])
}

test "one stone at a time is chosen, by mouse, finger or keys" {
  tab = open_with_three()
  tab.click(kept_stone(1))
  tab.tap(kept_stone(2))
  expect chosen(tab) == out_of_48([11])
  tab.press_in(kept_stone(3), "enter")
  expect chosen(tab) == out_of_48([8])
  tab.press("space")
  expect chosen(tab).is_empty() and not tab.is_visible("Discard")
}

test "kept stones stay with their moon and through a reload, but the choice doesn't" {
  tab = open_with_three()
  tab.click(kept_stone(1))
  for (moon, counts) in [(1, List<Int>()), (6, [22, 11, 8])] {
    tab.click("Moons")
    choose_moon(tab, moon)
    expect kept(tab) == out_of_48(counts) and not tab.is_visible("Use")
  }

  tab.click(kept_stone(1))
  tab.reload()
  expect kept(tab) == out_of_48([22, 11, 8]) and chosen(tab).is_empty()
}

test "a kept win isn't on show until it's used, and using it isn't a hint" {
  tab = open_sliced(1, [(120.0, 0.56)])
  for button in ["Keep", "Fresh stone", kept_stone(1)] { tab.click(button) }
  settle()
  expect chosen(tab) == ["48 of 48 fit"] and coach(tab)[0].starts_with("Cut the stone")
  expect not is_like(color_at(tab, 300.0, 1.0), color.truth)
  for button in ["Radar hint", "Use"] { tab.click(button) }
  expect coach(tab)[0] == "You've carved Pip!" and shelf_label(tab, 1) == "Carved in 1 slice"
}

test "Use drops the stroke that's under way, and isn't a step to undo if it changes nothing" {
  tab = open_sliced(3, [(90.0, 0.7)])
  for button in ["Keep", kept_stone(1)] { tab.click(button) }
  aim(tab, 0.0, 0.5)
  tab.pointer_down()
  tab.press_in("Use", "enter")
  tab.pointer_up()
  expect saved_cuts(tab) == [(90, 7000)] and chosen(tab).is_empty()
  tab.click("Undo")
  expect saved_cuts(tab).is_empty()
}
