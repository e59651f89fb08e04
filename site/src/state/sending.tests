// Sending one slice across, by X or by a double click on its handle, and when that's refused.
import test_tabs { BrowserTab, css, wait }
import ../helpers {
  Hand, aim, choose_moon, click_at, click_reading, coach, double_click_at, graph, has_handle,
  legend, open_sliced, open_still, pixel_at, point_at_reading, press_all, saved_slices, score,
  shelf_label, slice, slices, warnings,
}
import ../rules/moons { Moon }
import ../samples { lopsided, nothing_there, one_astray, took_three }

with test_tabs

test "N and X send one slice across and win Biscuit, in one step of Undo" {
  tab = open_sliced(2, one_astray)
  expect legend(tab).starts_with("21 fit") and legend(tab).ends_with("24 to come")
  press_all(tab, [("n", 2), (each("x", "X"), 1)])
  expect saved_slices(tab) == [(40.0, 0.64), (165.0, 0.54)]
    and coach(tab)[0] == "You've carved Biscuit!"
  expect shelf_label(tab, 2) == "Carved in 2 slices"
  tab.click("Undo")
  expect saved_slices(tab) == one_astray
}

test "X sends the slice from where it lay, however far the keys or the mouse have taken it" {
  tab = open_sliced(3, [(10.0, 0.6)])
  press_all(tab, [("n", 1), ("shift+right", 3), ("shift+up", 5), ("x", 1), ("enter", 1)])
  expect saved_slices(tab) == [(190.0, 0.6)]
  aim(tab, 190.0, 0.6)
  tab.pointer_down()
  aim(tab, 100.0, 0.4)
  tab.press("x")
  tab.pointer_up()
  expect saved_slices(tab) == [(10.0, 0.6)]
}

test "X does nothing unless a slice is gripped" {
  tab = open_sliced(3, [(10.0, 0.6)])
  press_all(tab, [("x", 1), ("down", 1), ("shift+right", 9), ("x", 1), ("enter", 1)])
  expect saved_slices(tab) == [(10.0, 0.6), (90.0, 0.9)]
}

test "a double click or tap sends a slice exactly across in one step, even if the hand slips" {
  set_time_limit(2m)
  tab = open_sliced(2, one_astray)
  double_click_at(tab, each(Hand.all), pixel_at(tab, 345.0, 0.54), slip: each(0.0, 3.0))
  expect saved_slices(tab) == [(40.0, 0.64), (165.0, 0.54)]
    and coach(tab)[0] == "You've carved Biscuit!"
  tab.click("Undo")
  expect saved_slices(tab) == one_astray
  tab.click("Undo")
  expect saved_slices(tab) == [(40.0, 0.64)]
}

test "a double click or tap sends a slice across while the stone spins" {
  tab = open_sliced(3, [(0.0, 0.9)])
  tab.click("Spin")
  wait(2500ms)

  // The first click only just reaches the handle, which then turns further from it.
  hand = each(Hand.all)
  at = pixel_at(tab, if hand == :finger { 54.0 } else { 57.0 }, 0.9)
  click_at(tab, hand, at)
  wait(400ms)
  click_at(tab, hand, at)
  expect saved_slices(tab) == [(180.0, 0.9)]
}

test "sending a winning slice across is saved, and leaves the win on the shelf" {
  tab = open_sliced(1, [(120.0, 0.56)])
  double_click_at(tab, :mouse, pixel_at(tab, 120.0, 0.56))
  expect saved_slices(tab) == [(300.0, 0.56)] and score(tab) == "32 of 48 readings fit"
  expect coach(tab)[0] == "Night 2 sees the stone from the side"
  tab.reload()
  expect has_handle(tab, 300.0, 0.56) and shelf_label(tab, 1) == "Carved in 1 slice"
}

fn open_refused() -> BrowserTab {
  tab = open_sliced(3, lopsided)
  press_all(tab, [("n", 2), ("x", 1)])
  expect coach(tab) == [nothing_there] and saved_slices(tab) == lopsided
  tab
}

test "a slice that's sent across says how many others it cut away" {
  tab = open_refused()
  press_all(tab, [("n", 4), ("x", 1)])
  expect saved_slices(tab) == [(90.0, 0.3)]
  expect coach(tab) == [took_three]
  tab.click("Undo")
  expect saved_slices(tab) == lopsided
}

test "sending a slice across says what it cut away, in place of a held reading's advice" {
  tab = open_sliced(3, lopsided)
  click_reading(tab, Moon(3), 1, 0.0)
  double_click_at(tab, :mouse, pixel_at(tab, 270.0, 0.3))
  expect saved_slices(tab) == [(90.0, 0.3)]
  notes = coach(tab)
  expect notes[0] == "Night 1 at 0°: your model fits" and notes[1].starts_with("The telescope read")
  expect notes[2..] == [took_three]

  point_at_reading(tab, Moon(3), 1, 90.0)
  expect coach(tab)[2..]
    == ["Try easing back a slice at one end of the glow. Click to hold this view."]
  tab.hover(css("h1"))
  expect coach(tab) == notes
  tab.click("Undo")
  expect saved_slices(tab) == lopsided
  expect coach(tab)[0].starts_with("Night 1 at 0°") and warnings(tab).is_empty()
}

test "a slice with nothing across from it stays, and isn't a step to undo" {
  tab = open_refused()
  tab.click("Undo")
  expect saved_slices(tab) == lopsided[..3]
}

test "a double click that finds nothing across leaves the stone, Undo and Redo as they were" {
  tab = open_sliced(3, [(90.0, 0.75), (270.0, 0.3), (0.0, 0.7)])
  tab.click("Undo")
  double_click_at(tab, :mouse, pixel_at(tab, 90.0, 0.75), slip: each(0.0, 3.0))
  expect coach(tab) == [nothing_there]
  expect saved_slices(tab) == [(90.0, 0.75), (270.0, 0.3)]
  tab.click("Redo")
  expect saved_slices(tab) == [(0.0, 0.7), (90.0, 0.75), (270.0, 0.3)]
  for _ in 0..2 { tab.click("Undo") }
  expect saved_slices(tab) == [(90.0, 0.75)]
}

test "a slice with nothing across from it says so, under a held reading's figures" {
  tab = open_sliced(3, [(90.0, 0.3), (270.0, 0.8)])
  click_reading(tab, Moon(3), 1, 0.0)
  double_click_at(tab, :mouse, pixel_at(tab, 270.0, 0.8))
  expect saved_slices(tab) == [(90.0, 0.3), (270.0, 0.8)]
  expect coach(tab)[1].starts_with("The telescope read") and coach(tab)[2..] == [nothing_there]
}

test "a slice that would land exactly on another stays" {
  tab = open_sliced(3, [(90.0, 0.6), (270.0, 0.6)])
  press_all(tab, [("n", 1), ("x", 1)])
  expect coach(tab) == [nothing_there] and saved_slices(tab) == [(90.0, 0.6), (270.0, 0.6)]
}

test "the refusal outlasts a reading, and a stroke that changes nothing" {
  tab = open_refused()
  tab.hover(graph(1))
  expect coach(tab)[0].starts_with("Night 1 at")
  slice(tab, 270.0, 0.8)
  expect coach(tab) == [nothing_there]
}

test "a refusal makes its moon the one that a reload opens, as a move does" {
  tab = open_sliced(3, lopsided)
  other = open_still()
  other.click("Moons")
  choose_moon(other, 2)
  press_all(tab, [("n", 2), ("x", 1)])
  expect coach(tab) == [nothing_there]
  tab.reload()
  expect tab.texts(css(".scoreboard h2")) == ["Flint"]
}

test "a tab that has missed a save shows that work in place of a refusal" {
  tab = open_sliced(3, lopsided)
  theirs = `{"current":3,"entries":[[3,{"cuts":[{"facing":0,"reach":7000}]}]]}`
  tab.store(:unsent, "chisel-logbook", theirs, is_heard: false)
  press_all(tab, [("n", 2), ("x", 1)])
  expect has_handle(tab, 0.0, 0.7) and coach(tab)[0].starts_with("Keep going")
}

type Ending = slice | undo | hint | look | reload | other_moon | other_tab

test "the refusal goes with the next move, or when Undo is emptied" {
  set_time_limit(3m)
  tab = open_refused()
  match each(Ending.all) {
    :slice => slice(tab, 0.0, 0.7)
    :undo => tab.click("Undo")
    :hint => tab.click("Radar hint")
    :look => tab.click("Look now")
    :reload => tab.reload()
    :other_moon => {
      tab.click("Moons")
      choose_moon(tab, 2)
    }
    :other_tab => slice(open_still(), 0.0, 0.7)
  }

  tab.hover(css("h1"))
  expect not coach(tab).has(nothing_there)
}

test "a double click doesn't take back what another tab has saved, before it or during it" {
  set_time_limit(2m)
  tab = open_sliced(3, [(90.0, 0.6)])
  theirs =
    `{"current":3,"entries":[[3,{"cuts":[{"facing":0,"reach":7000},{"facing":90,"reach":6000}]}]]}`
  (saved_before, is_heard) = (each(0, 1), each(true, false))
  for click in 0..2 {
    if click == saved_before {
      tab.store(:unsent, "chisel-logbook", theirs, is_heard: is_heard)
    }

    click_at(tab, :mouse, pixel_at(tab, 90.0, 0.6))
  }

  is_sent = saved_before == 0 and is_heard
  expect saved_slices(tab) == [(0.0, 0.7), (if is_sent { 270.0 } else { 90.0 }, 0.6)]
  expect slices(tab) == "2 slices" and tab.is_enabled("Undo") == is_sent
}
