import test_tabs { css }
import ../helpers {
  aim, click_reading, coach, color_at, has_handle, is_like, legend, open_sliced, open_still,
  saved_slices, score, settle, shelf_label, slice, slice_all, slices,
}
import ../paint/color
import ../rules/moons { Moon }
import ../samples { pip_solved, pip_uncut }

with test_tabs

test "Undo and Redo go through slices and a fresh stone, and a night that has come stays" {
  tab = open_still()
  expect tab.is_disabled("Undo") and tab.is_disabled("Redo") and tab.is_disabled("Fresh stone")
  slice(tab, 120.0, 0.56)
  slice(tab, 0.0, 0.7)
  expect slices(tab) == "2 slices"
  tab.click("Fresh stone")
  expect slices(tab) == "0 slices" and legend(tab) == "33 fit, 12 too bright, 3 too dim, 0 to come"
  tab.click("Undo")
  tab.press("ctrl+z")
  expect slices(tab) == "1 slice" and legend(tab) == pip_solved
  tab.press("ctrl+shift+z")
  expect slices(tab) == "2 slices"
  tab.click("Redo")
  expect slices(tab) == "0 slices" and tab.is_disabled("Redo")
}

test "a stroke that misses, or a click on a handle, isn't a step to undo" {
  tab = open_still()
  slice(tab, 90.0, 0.6)
  tab.pointer_down()
  tab.pointer_up()
  slice(tab, 90.0, 0.8)
  slice(tab, 200.0, 1.05)
  expect slices(tab) == "1 slice"
  tab.click("Undo")
  expect slices(tab) == "0 slices" and tab.is_disabled("Undo")
}

test "Escape drops a stroke, so letting go afterward cuts nothing" {
  tab = open_still()
  aim(tab, 120.0, 0.56)
  tab.pointer_down()
  expect coach(tab)[0] == "Let go to slice here"
  tab.press("escape")
  aim(tab, 121.0, 0.56)
  tab.pointer_up()
  expect legend(tab) == pip_uncut and slices(tab) == "0 slices"
}

test "undoing a slice while its handle is held doesn't bring it back" {
  tab = open_still()
  slice(tab, 90.0, 0.6)
  tab.pointer_down()
  aim(tab, 90.0, 1.1)
  expect coach(tab)[0] == "Let go to remove this slice"
  aim(tab, 80.0, 0.6)
  tab.press("ctrl+z")
  tab.pointer_up()
  expect slices(tab) == "0 slices" and tab.is_enabled("Redo")
}

test "radar marks a true face without cutting it, and runs out" {
  tab = open_still()
  expect not is_like(color_at(tab, 120.0, 0.56), color.truth)
  tab.click("Radar hint")
  settle()
  expect is_like(color_at(tab, 120.0, 0.56), color.truth)
  expect legend(tab) == pip_uncut and tab.is_disabled("Radar hint")
  tab.press("r")
  expect coach(tab)[0] == "Radar has found 1 of 1 flat face"
}

test "holding R down spends only one hint" {
  tab = open_still()
  slice(tab, 120.0, 0.56)
  tab.click("Next moon")
  tab.key_down("r")
  tab.key_repeat("r")
  tab.key_up("r")
  expect coach(tab)[0] == "Radar has found 1 of 2 flat faces"
}

test "every hint stays on the stage as the nights come in, and slicing at them all wins" {
  tab = open_sliced(3, [])
  faces = [(75.0, 0.48), (310.0, 0.52), (200.0, 0.74)]
  for hints in 1..=3 {
    if hints > 1 { tab.click("Look now") }
    tab.click("Radar hint")
    settle()
    expect coach(tab)[0] == "Radar has found {hints} of 3 flat faces"
    for i, (degrees, radii) in faces {
      expect is_like(color_at(tab, degrees, radii), color.truth) == (i < hints)
    }
  }

  expect tab.is_disabled("Radar hint")
  slice_all(tab, faces)
  expect coach(tab)[0] == "You've carved Flint!"
}

test "Escape drops a stroke first, and a held reading next" {
  tab = open_sliced(3, [(90.0, 0.6)])
  click_reading(tab, Moon(3), 1, 0.0)
  aim(tab, 200.0, 0.5)
  tab.pointer_down()
  tab.press("escape")
  tab.pointer_up()
  expect saved_slices(tab) == [(90.0, 0.6)] and coach(tab)[0].starts_with("Night 1 at 0°")
  tab.press("escape")
  expect coach(tab)[0] == "Keep going until every bar is green"
}

test "P lets a held reading go and spins the stone, once however long it's held" {
  tab = open_sliced(3, [(90.0, 0.6)])
  click_reading(tab, Moon(3), 1, 0.0)
  tab.hover(css("h1"))
  expect tab.texts(css(".pause")) == ["Spin"] and coach(tab)[0].starts_with("Night 1 at 0°")
  tab.key_down("p")
  tab.key_repeat("p")
  tab.key_up("p")
  expect tab.texts(css(".pause")) == ["Pause"] and coach(tab)[0].starts_with("Keep going")
  tab.press("p")
  expect tab.texts(css(".pause")) == ["Spin"]
}

test "Swap sides wins Pip from the wrong side, in one step of Undo" {
  tab = open_still()
  expect tab.is_disabled("Swap sides")
  slice(tab, 300.0, 0.56)
  expect score(tab) == "32 of 48 readings fit" and not tab.is_visible("Look now")
  tab.click("Swap sides")
  expect coach(tab)[0] == "You've carved Pip!" and saved_slices(tab) == [(120.0, 0.56)]
  expect shelf_label(tab, 1) == "Carved in 1 slice"
  tab.click("Undo")
  expect has_handle(tab, 300.0, 0.56) and score(tab) == "32 of 48 readings fit"
}

test "S drops the stroke that's under way, and swaps once however long it's held" {
  tab = open_sliced(3, [(10.0, 0.6), (200.0, 0.7)])
  tab.pointer_down()
  aim(tab, 100.0, 0.4)
  tab.key_down("s")
  tab.key_repeat("s")
  tab.key_up("s")
  tab.pointer_up()
  expect saved_slices(tab) == [(20.0, 0.7), (190.0, 0.6)]
}

test "S does nothing to an uncut stone, or to its first stroke" {
  tab = open_still()
  aim(tab, 90.0, 0.6)
  tab.pointer_down()
  tab.press("s")
  expect tab.is_disabled("Undo")
  tab.pointer_up()
  expect saved_slices(tab) == [(90.0, 0.6)]
}

test "swapping a stone that's the same on both sides isn't a step to undo" {
  tab = open_sliced(3, [(90.0, 0.6), (270.0, 0.6)])
  tab.click("Swap sides")
  tab.click("Undo")
  expect saved_slices(tab) == [(90.0, 0.6)]
}
