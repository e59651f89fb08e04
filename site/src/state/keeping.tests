// Comparing, using and discarding kept stones. The curves and the outline that are expected come
// from the plain stone in rules/plain.tests.
import test_tabs { BrowserTab, wait }
import ../helpers {
  aim, choose_moon, chosen, coach, color_at, graph, has_handle, is_like, kept, kept_stone,
  open_sliced, open_still, plot_of, point_at_reading, saved_slices, score, settle, shelf_label,
  slice,
}
import ../paint/color { Color }
import ../rules/bearing
import ../rules/light { View }
import ../rules/moons { Moon }
import ../rules/plain
import ../samples { cuts_at, four_faces }

with test_tabs

// Old Tooth has two nights in. Four of its faces are kept, and my stone is their opposite.
fn open_swapped() -> BrowserTab {
  tab = open_sliced(6, four_faces)
  for button in ["Keep", "Look now", "Swap sides"] { tab.click(button) }
  tab
}

// Whether each of seven pixels in a row has a tint, where the curve of these cuts should be.
fn along_curve(tab: BrowserTab, night: Int, cuts: [Cut], tint: Color) -> List<Bool> {
  (frame, telescope) = (plot_of(tab, Moon(6), night), Moon(6).nights[night - 1].telescope)
  ends = [80, 85].map(turn => {
    frame.place(turn, plain.brightness(plain.carve(cuts), View {
      telescope,
      turn: bearing.wrap(turn),
    }))
  })

  List.filled_by(7, i => {
    at = ends[0] + (ends[1] - ends[0]) * (F64(i) / 6.0)
    is_like(tab.color_at(graph(night), at.x, at.y), tint)
  })
}

test "a chosen stone's curve is dotted on each graph, beside my solid one, until it's used" {
  (tab, faces) = (open_swapped(), cuts_at(four_faces))
  expect not tab.is_visible("Use") and not tab.is_visible("kept stone")
  tab.click(kept_stone(1))
  settle()
  expect score(tab) == "11 of 72 readings fit" and tab.is_visible("kept stone")
  for night in [1, 2] {
    dots = along_curve(tab, night, faces, color.rival)
    expect dots.has(true) and dots.has(false)
  }

  expect not along_curve(tab, 2, faces.map(cut => cut.opposite()), color.sunlight).has(false)

  tab.click("Use")
  settle()
  expect score(tab) == "22 of 72 readings fit" and kept(tab) == ["22 of 48 fit"]
  expect chosen(tab).is_empty() and not tab.is_visible("kept stone")
  for night in [1, 2] {
    expect not along_curve(tab, night, faces, color.sunlight).has(false)
  }

  tab.click("Undo")
  expect score(tab) == "11 of 72 readings fit" and kept(tab) == ["22 of 48 fit"]
}

// Whether there are dots along a slice that's 0.6 from the axle.
fn has_dots_facing(tab: BrowserTab, degrees: F64) -> Bool {
  wait(1s)
  List.filled_by(8, i => 10.0 + F64(i) / 2.0).any(aside => {
    is_like(color_at(tab, degrees + aside, 0.6 / aside.to_radians().cos()), color.rival)
  })
}

test "a chosen stone's outline turns with my stone, and stays while I carve" {
  tab = open_sliced(1, [(30.0, 0.6)])
  for button in ["Keep", "Fresh stone", kept_stone(1)] { tab.click(button) }
  slice(tab, 200.0, 0.8)
  expect has_dots_facing(tab, 30.0)
  point_at_reading(tab, Moon(1), 1, 60.0)
  expect has_dots_facing(tab, 90.0) and not has_dots_facing(tab, 30.0)
  tab.click(kept_stone(1))
  expect not has_dots_facing(tab, 90.0)
}

// This goes on from `open_swapped`, and keeps three stones.
fn open_with_three() -> BrowserTab {
  tab = open_swapped()
  for button in ["Keep", "Fresh stone"] { tab.click(button) }
  slice(tab, 0.0, 0.6)
  tab.click("Keep")
  tab
}

fn out_of_48(counts: [Int]) -> List<Text> { counts.map(count => "{count} of 48 fit") }

test "a fourth stone is kept only once one is discarded, and Undo takes back neither" {
  tab = open_with_three()
  slice(tab, 90.0, 0.7)
  tab.press("k")
  expect tab.is_disabled("Keep") and kept(tab) == out_of_48([22, 11, 8])
  for button in [kept_stone(2), "Discard", "Keep"] { tab.click(button) }
  expect kept(tab) == out_of_48([22, 8, 7]) and chosen(tab).is_empty()
  tab.click("Undo")
  expect saved_slices(tab) == [(0.0, 0.6)] and kept(tab) == out_of_48([22, 8, 7])
  for button in [kept_stone(1), "Discard"] { tab.click(button) }
  expect tab.is_enabled("Redo") and kept(tab) == out_of_48([8, 7])
}

test "one stone at a time is chosen, by mouse, finger or keys" {
  tab = open_with_three()
  tab.click(kept_stone(1))
  tab.tap(kept_stone(2))
  expect chosen(tab) == out_of_48([11])
  tab.press_in(kept_stone(3), "enter")
  expect chosen(tab) == out_of_48([8])
  tab.press("space")
  expect chosen(tab).is_empty() and not tab.is_visible("Discard")
}

test "kept stones stay with their moon and through a reload, but the choice doesn't" {
  tab = open_with_three()
  tab.click(kept_stone(1))
  for (moon, counts) in [(1, List<Int>()), (6, [22, 11, 8])] {
    tab.click("Moons")
    choose_moon(tab, moon)
    expect kept(tab) == out_of_48(counts) and not tab.is_visible("Use")
  }

  tab.click(kept_stone(1))
  tab.reload()
  expect kept(tab) == out_of_48([22, 11, 8]) and chosen(tab).is_empty()
}

test "a kept win isn't on show until it's used, and using it isn't a hint" {
  tab = open_sliced(1, [(120.0, 0.56)])
  for button in ["Keep", "Fresh stone", kept_stone(1)] { tab.click(button) }
  settle()
  expect chosen(tab) == ["48 of 48 fit"] and coach(tab)[0].starts_with("Cut the stone")
  expect not is_like(color_at(tab, 300.0, 1.0), color.truth)
  for button in ["Radar hint", "Use"] { tab.click(button) }
  expect coach(tab)[0] == "You've carved Pip!" and shelf_label(tab, 1) == "Carved in 1 slice"
}

test "Use drops the stroke that's under way, and isn't a step to undo if it changes nothing" {
  tab = open_sliced(3, [(90.0, 0.7)])
  for button in ["Keep", kept_stone(1)] { tab.click(button) }
  aim(tab, 0.0, 0.5)
  tab.pointer_down()
  tab.press_in("Use", "enter")
  tab.pointer_up()
  expect saved_slices(tab) == [(90.0, 0.7)] and chosen(tab).is_empty()
  tab.click("Undo")
  expect saved_slices(tab).is_empty()
}

test "a stone that's discarded in a second tab is gone from the first, and a slice doesn't bring it back" {
  set_time_limit(2m)
  (first, second) = (open_with_three(), open_still())
  first.click(kept_stone(2))
  for button in [kept_stone(1), "Discard"] { second.click(button) }
  expect kept(first) == out_of_48([11, 8]) and chosen(first) == out_of_48([11])
  expect first.is_enabled("Undo")
  slice(first, 90.0, 0.7)
  second.reload()
  expect kept(first) == out_of_48([11, 8]) and kept(second) == out_of_48([11, 8])
}

test "a stone that another tab discards isn't chosen any more, even if it's kept again" {
  set_time_limit(2m)
  (first, second) = (open_sliced(3, [(90.0, 0.7)]), open_still())
  for button in ["Keep", kept_stone(1)] { first.click(button) }
  for button in [kept_stone(1), "Discard"] { second.click(button) }
  expect kept(first).is_empty() and not first.is_visible("Use")
  second.click("Keep")
  expect kept(first).size == 1 and chosen(first).is_empty()
}

// What's saved when Flint has a kept stone for each bearing, with one slice there.
fn saved_text(facings: [Int]) -> Text {
  texts = facings.map(facing => `[{"facing":` + "{facing}" + `,"reach":7000}]`)
  `{"by_moon":[[3,[` + texts.join(",") + "]]]}"
}

test "saved kept stones that break a rule give none, and the game and Keep go on" {
  tab = open_sliced(3, [(90.0, 0.6)])
  stone = `[{"facing":90,"reach":6000}]`
  tab.store(:unsent, "chisel-kept", `{"by_moon":[[3,[` + "{stone},{stone}]]]}")
  tab.reload()
  expect kept(tab).is_empty() and has_handle(tab, 90.0, 0.6)
  tab.click("Keep")
  tab.reload()
  expect kept(tab) == ["6 of 24 fit"]
}

type Move = slice | keep | discard | use

test "in a tab that has missed a save, no move loses a kept stone or brings one back" {
  set_time_limit(5m)
  tab = open_sliced(3, [(10.0, 0.7)])
  for button in ["Keep", "Swap sides", kept_stone(1)] { tab.click(button) }

  // This tab has the stone at 10° kept and chosen, and its own is at 190°.
  cases: List<(List<Int>, Move, List<Int>)> = [
    ([20], :slice, [20]),
    ([20], :use, [20]),
    ([20], :keep, [20, 190]),
    ([10, 190], :keep, [10, 190]),
    ([10, 20, 30], :keep, [10, 20, 30]),
    ([20], :discard, [20]),
    ([20, 10, 30], :discard, [20, 30]),
  ]
  (theirs, move, expected) = each(cases)
  tab.store(:unsent, "chisel-kept", saved_text(theirs), is_heard: false)
  match move {
    :slice => slice(tab, 90.0, 0.7)
    :keep => tab.click("Keep")
    :discard => tab.click("Discard")
    :use => tab.click("Use")
  }

  expect tab.stored(:unsent, "chisel-kept") == saved_text(expected)
  expect kept(tab).size == expected.size and chosen(tab).size == expected.count(it => it == 10)
}

// The page saved this before it had kept stones.
const earlier_logbook = """
  \{"current":2,"entries":[[2,\{
    "cuts":[\{"facing":40,"reach":6400}],
    "nights_seen":2,
    "echoes":[\{"facing":165,"reach":5400}],
    "best":[\{"facing":40,"reach":6400},\{"facing":165,"reach":5400}],
    "best_had_radar":false
  }]]}
  """

test "an earlier game opens with no kept stones, and an earlier page's save doesn't lose any" {
  tab = open_still()
  tab.store(:unsent, "chisel-logbook", earlier_logbook)
  tab.reload()
  expect has_handle(tab, 40.0, 0.64) and not tab.is_visible("Look now") and kept(tab).is_empty()
  expect coach(tab)[0] == "Radar has found 1 of 2 flat faces"
  expect shelf_label(tab, 2) == "Carved in 2 slices"

  for button in ["Keep", "Fresh stone"] { tab.click(button) }
  tab.store(:unsent, "chisel-logbook", earlier_logbook)
  tab.reload()
  expect kept(tab).size == 1
}
