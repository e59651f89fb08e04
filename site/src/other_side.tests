// Swapping sides, and sending one slice across.
import test_tabs { BrowserTab, css }
import ./helpers {
  aim, choose_moon, coach, graph, has_handle, legend, open_sliced, open_still, press_all,
  saved_slices, score, shelf_label, slice,
}
import ./samples { lopsided, nothing_there, one_astray, took_three }

with test_tabs

test "Swap sides wins Pip from the wrong side, in one step of Undo" {
  tab = open_still()
  expect tab.is_disabled("Swap sides")
  slice(tab, 300.0, 0.56)
  expect score(tab) == "32 of 48 readings fit" and not tab.is_visible("Look now")
  tab.click("Swap sides")
  expect coach(tab)[0] == "You've carved Pip!" and saved_slices(tab) == [(120.0, 0.56)]
  expect shelf_label(tab, 1) == "Carved in 1 slice"
  tab.click("Undo")
  expect has_handle(tab, 300.0, 0.56) and score(tab) == "32 of 48 readings fit"
}

test "S drops the stroke that's under way, and swaps once however long it's held" {
  tab = open_sliced(3, [(10.0, 0.6), (200.0, 0.7)])
  tab.pointer_down()
  aim(tab, 100.0, 0.4)
  tab.key_down("s")
  tab.key_repeat("s")
  tab.key_up("s")
  tab.pointer_up()
  expect saved_slices(tab) == [(20.0, 0.7), (190.0, 0.6)]
}

test "S does nothing to an uncut stone, or to its first stroke" {
  tab = open_still()
  aim(tab, 90.0, 0.6)
  tab.pointer_down()
  tab.press("s")
  expect tab.is_disabled("Undo")
  tab.pointer_up()
  expect saved_slices(tab) == [(90.0, 0.6)]
}

test "swapping a stone that's the same on both sides isn't a step to undo" {
  tab = open_sliced(3, [(90.0, 0.6), (270.0, 0.6)])
  tab.click("Swap sides")
  tab.click("Undo")
  expect saved_slices(tab) == [(90.0, 0.6)]
}

test "N and X send one slice across and win Biscuit, in one step of Undo" {
  tab = open_sliced(2, one_astray)
  expect legend(tab).starts_with("21 fit") and legend(tab).ends_with("24 to come")
  press_all(tab, [("n", 2), (each("x", "X"), 1)])
  expect saved_slices(tab) == [(40.0, 0.64), (165.0, 0.54)]
    and coach(tab)[0] == "You've carved Biscuit!"
  expect shelf_label(tab, 2) == "Carved in 2 slices"
  tab.click("Undo")
  expect saved_slices(tab) == one_astray
}

test "X sends the slice from where it lay, however far the keys or the mouse have taken it" {
  tab = open_sliced(3, [(10.0, 0.6)])
  press_all(tab, [("n", 1), ("shift+right", 3), ("shift+up", 5), ("x", 1), ("enter", 1)])
  expect saved_slices(tab) == [(190.0, 0.6)]
  aim(tab, 190.0, 0.6)
  tab.pointer_down()
  aim(tab, 100.0, 0.4)
  tab.press("x")
  tab.pointer_up()
  expect saved_slices(tab) == [(10.0, 0.6)]
}

test "X does nothing unless a slice is gripped" {
  tab = open_sliced(3, [(10.0, 0.6)])
  press_all(tab, [("x", 1), ("down", 1), ("shift+right", 9), ("x", 1), ("enter", 1)])
  expect saved_slices(tab) == [(10.0, 0.6), (90.0, 0.9)]
}

fn open_refused() -> BrowserTab {
  tab = open_sliced(3, lopsided)
  press_all(tab, [("n", 2), ("x", 1)])
  expect coach(tab) == [nothing_there] and saved_slices(tab) == lopsided
  tab
}

test "a slice with nothing across from it stays, and isn't a step to undo" {
  tab = open_refused()
  tab.click("Undo")
  expect saved_slices(tab) == lopsided[..3]
}

test "a slice that's sent across says how many others it cut away" {
  tab = open_refused()
  press_all(tab, [("n", 4), ("x", 1)])
  expect saved_slices(tab) == [(90.0, 0.3)]
  expect coach(tab) == [took_three]
  tab.click("Undo")
  expect saved_slices(tab) == lopsided
}

test "a slice that would land exactly on another stays" {
  tab = open_sliced(3, [(90.0, 0.6), (270.0, 0.6)])
  press_all(tab, [("n", 1), ("x", 1)])
  expect coach(tab) == [nothing_there] and saved_slices(tab) == [(90.0, 0.6), (270.0, 0.6)]
}

test "the refusal outlasts a reading, and a stroke that changes nothing" {
  tab = open_refused()
  tab.hover(graph(1))
  expect coach(tab)[0].starts_with("Night 1 at")
  slice(tab, 270.0, 0.8)
  expect coach(tab) == [nothing_there]
}

test "a refusal makes its moon the one that a reload opens, as a move does" {
  tab = open_sliced(3, lopsided)
  other = open_still()
  other.click("Moons")
  choose_moon(other, 2)
  press_all(tab, [("n", 2), ("x", 1)])
  expect coach(tab) == [nothing_there]
  tab.reload()
  expect tab.texts(css(".scoreboard h2")) == ["Flint"]
}

test "a tab that has missed a save shows that work in place of a refusal" {
  tab = open_sliced(3, lopsided)
  theirs = `{"current":3,"entries":[[3,{"cuts":[{"facing":0,"reach":7000}]}]]}`
  tab.store(:unsent, "chisel-logbook", theirs, is_heard: false)
  press_all(tab, [("n", 2), ("x", 1)])
  expect has_handle(tab, 0.0, 0.7) and coach(tab)[0].starts_with("Keep going")
}

type Ending = slice | undo | hint | look | reload | other_moon | other_tab

test "the refusal goes with the next move, or when Undo is emptied" {
  set_time_limit(3m)
  tab = open_refused()
  match each(Ending.all) {
    :slice => slice(tab, 0.0, 0.7)
    :undo => tab.click("Undo")
    :hint => tab.click("Radar hint")
    :look => tab.click("Look now")
    :reload => tab.reload()
    :other_moon => {
      tab.click("Moons")
      choose_moon(tab, 2)
    }
    :other_tab => slice(open_still(), 0.0, 0.7)
  }

  tab.hover(css("h1"))
  expect not coach(tab).has(nothing_there)
}
