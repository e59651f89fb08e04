// When the coach's message comes, how long it lasts, and what it takes the place of.
import test_tabs { BrowserTab, css }
import ../helpers {
  aim, bench, choose_moon, click_at, click_reading, coach, double_click_at, drag_the_middle_in,
  graph, has_handle, open_sliced, open_still, pixel_at, point_at_reading, press_all, saved_slices,
  slice, slices, warnings,
}
import ../rules/moons { Moon }
import ../samples {
  four_faces, lopsided, nothing_there, takes_two, three_in_a_row, took_one, took_three, took_two,
}

with test_tabs

fn open_with_two_lost() -> BrowserTab {
  tab = open_sliced(3, three_in_a_row)
  drag_the_middle_in(tab)
  tab.pointer_up()
  expect coach(tab) == [took_two]
  tab
}

test "a click that cuts away a slice says so, until Undo brings it back" {
  tab = open_sliced(6, four_faces)
  click_at(tab, :mouse, pixel_at(tab, 50.0, 0.2))
  expect slices(tab) == "4 slices" and coach(tab) == [took_one]
  tab.click("Undo")
  expect slices(tab) == "4 slices" and warnings(tab).is_empty()
  expect four_faces.all(((degrees, radii)) => has_handle(tab, degrees, radii))
  tab.click("Redo")
  expect has_handle(tab, 50.0, 0.25) and warnings(tab).is_empty()
}

test "a deeper slice cuts away a parallel one, but a win shows instead" {
  tab = open_still()
  slice(tab, 0.0, 0.8)
  slice(tab, 0.0, 0.6)
  expect coach(tab) == [took_one]
  tab.click("Fresh stone")
  slice(tab, 120.0, 0.8)
  slice(tab, 120.0, 0.56)
  expect coach(tab)[0] == "You've carved Pip!" and warnings(tab).is_empty()
}

test "the message comes back after a reading, and after a stroke that changes nothing" {
  tab = open_with_two_lost()
  tab.hover(graph(1))
  expect coach(tab)[0].starts_with("Night 1 at") and warnings(tab).is_empty()
  tab.hover(css("h1"))
  expect coach(tab) == [took_two]

  // The first misses the stone, and the second is a click on the handle.
  for radii in [0.8, 0.3] {
    aim(tab, 90.0, radii)
    tab.pointer_down()
    expect warnings(tab).is_empty()
    tab.pointer_up()
    expect coach(tab) == [took_two]
  }

  press_all(tab, [("down", 1), ("escape", 1)])
  expect coach(tab) == [took_two]
}

type Interruption = reload | other_moon | other_tab

test "the message goes whenever Undo is emptied" {
  set_time_limit(2m)
  tab = open_with_two_lost()
  match each(Interruption.all) {
    :reload => tab.reload()
    :other_moon => for number in [2, 3] {
      tab.click("Moons")
      choose_moon(tab, number)
      expect warnings(tab).is_empty()
    }
    :other_tab => slice(open_still(), 270.0, 0.7)
  }

  expect warnings(tab).is_empty() and tab.is_disabled("Undo")
}

test "the message and its Undo outlast another tab's work on another moon" {
  set_time_limit(2m)
  (tab, other) = (open_with_two_lost(), open_still())
  other.click("Moons")
  choose_moon(other, 2)
  slice(other, 270.0, 0.7)
  expect coach(tab) == [took_two]
  tab.click("Undo")
  expect slices(tab) == "3 slices"
}

test "Undo keeps the message's promise when nothing can be saved" {
  tab = open_sliced(3, three_in_a_row)
  tab.set_storage_full(true)
  slice(tab, 270.0, 0.7)
  drag_the_middle_in(tab)
  tab.pointer_up()
  expect coach(tab) == [took_two]
  tab.press("ctrl+z")
  expect slices(tab) == "4 slices"
}

test "a held reading hides neither the warning nor the message" {
  tab = open_sliced(3, three_in_a_row)
  tab.click(graph(1))
  drag_the_middle_in(tab)
  expect coach(tab)[0].starts_with("Night 1 at") and warnings(tab) == [takes_two]
  tab.pointer_up()
  expect coach(tab)[0].starts_with("Night 1 at") and warnings(tab) == [took_two]
  tab.press("escape")
  expect coach(tab) == [took_two]
}

type Attention = nothing | held | held_by_keys | pointed | held_and_pointed

fn attend(tab: BrowserTab, attention: Attention) {
  tab.hover(css("h1"))
  tab.press("escape")
  if attention is :held | :held_and_pointed { click_reading(tab, Moon(3), 1, 0.0) }
  if attention == :held_by_keys { tab.press_in(graph(1), "right") }
  if attention is :pointed | :held_and_pointed { point_at_reading(tab, Moon(3), 2, 0.0) }
}

// Each of these gives the coach something to say, on three in a row with a fourth across from them.
type Move = stroke | click | double_click | tap | handle | sent | sent_by_keys | keys | refused

// Returns what the coach should say.
fn make(tab: BrowserTab, move: Move) -> Str {
  at = pixel_at(tab, 90.0, 0.3)
  match move {
    :stroke => slice(tab, 90.0, 0.3)
    :click => click_at(tab, :mouse, at)
    :double_click => double_click_at(tab, :mouse, at)
    :tap => click_at(tab, :finger, at)
    :handle => {
      drag_the_middle_in(tab)
      tab.pointer_up()
    }
    :sent => double_click_at(tab, :mouse, pixel_at(tab, 270.0, 0.3))
    :sent_by_keys => press_on_stone(tab, [("n", 4), ("x", 1)])
    :keys => press_on_stone(tab, [("n", 2), ("shift+down", 5), ("enter", 1)])
    :refused => press_on_stone(tab, [("n", 2), ("x", 1)])
  }

  match move {
    :refused => nothing_there
    :handle | :keys => took_two
    else => took_three
  }
}

fn press_on_stone(tab: BrowserTab, keys: [(Str, Int)]) {
  tab.focus(bench())
  press_all(tab, keys)
}

test "whatever reading I'm looking at, the coach says what any move cut away, and Undo brings it back" {
  set_time_limit(5m)
  (tab, attention) = (open_sliced(3, lopsided), each(Attention.all))
  tab.click("Look now")
  cuts = saved_slices(tab)
  for move in Move.all {
    attend(tab, attention)
    message = make(tab, move)
    expect coach(tab).last() == message
    if attention is not :nothing | :pointed { expect coach(tab)[0].starts_with("Night ") }
    if move != :refused { tab.press("ctrl+z") }
    expect saved_slices(tab) == cuts
  }
}

test "a reading that I point at or hold after the message has its advice, even the same one" {
  set_time_limit(2m)
  tab = open_sliced(3, lopsided)
  point_at_reading(tab, Moon(3), 1, 0.0)
  _ = make(tab, :sent_by_keys)

  // The pointer hasn't left the reading.
  point_at_reading(tab, Moon(3), 1, 3.0)
  expect coach(tab)[2..] == [took_three]
  click_reading(tab, Moon(3), 1, 0.0)
  tab.hover(css("h1"))
  expect coach(tab)[2..] == ["Nothing needs mending here."]

  tab.press("ctrl+z")
  expect make(tab, :sent) == coach(tab)[2]
  point_at_reading(tab, Moon(3), 1, 0.0)
  expect coach(tab)[2..] == ["Nothing needs mending here."]
  tab.hover(css("h1"))
  expect coach(tab)[2..] == [took_three]
  tab.press_in(graph(1), "right")
  expect coach(tab)[0].starts_with("Night 1 at 15°") and warnings(tab).is_empty()
}

test "a hint ends the message, and the held reading stays, with its advice" {
  tab = open_sliced(3, three_in_a_row)
  click_reading(tab, Moon(3), 1, 0.0)
  slice(tab, 90.0, 0.3)
  expect coach(tab)[2..] == [took_three]
  tab.press("r")
  expect coach(tab)[0].starts_with("Night 1 at 0°")
  expect coach(tab)[2..] == ["Nothing needs mending here."]
  tab.press("escape")
  expect coach(tab)[0] == "Radar has found 1 of 3 flat faces"
}

test "a held reading keeps its advice through a cut that leaves the stone still winning" {
  tab = open_sliced(1, [(120.0, 0.58)])
  click_reading(tab, Moon(1), 1, 0.0)
  slice(tab, 120.0, 0.56)
  expect saved_slices(tab) == [(120.0, 0.56)] and coach(tab)[2..] == ["Nothing needs mending here."]
}

test "a reading stays held with the message, even if the cut brings a night or spoils a win" {
  set_time_limit(2m)
  (degrees, first, second) = each((300.0, 0.8, 0.56), (120.0, 0.56, 0.3))
  tab = open_sliced(1, [(degrees, first)])
  click_reading(tab, Moon(1), 1, 0.0)
  slice(tab, degrees, second)
  expect tab.count(graph(2)) == 1 and coach(tab)[0].starts_with("Night 1 at 0°")
  expect coach(tab)[2..] == [took_one]
}
