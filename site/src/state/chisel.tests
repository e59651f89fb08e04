// Strokes that are made with the keyboard. A pointer's are in views/bench.tests.
import test_tabs
import ../helpers {
  aim, bench, coach, has_handle, legend, open_sliced, open_still, press_all, saved_slices, slice,
  slices,
}
import ../samples { pip_solved, pip_uncut }

with test_tabs

test "a moon can be won with the keyboard alone" {
  tab = open_still()
  tab.focus(bench())

  // The first press puts the blade at 0°, nine tenths of the way out.
  press_all(tab, [("down", 5), ("shift+down", 3), ("shift+right", 12), ("right", 1), ("left", 1)])
  expect coach(tab)[0] == "Press Enter to slice here"
  tab.press("enter")
  expect legend(tab) == pip_solved and has_handle(tab, 120.0, 0.56)
}

test "N grips each slice in turn, to move it or delete it" {
  tab = open_still()
  slice(tab, 90.0, 0.6)
  slice(tab, 270.0, 0.6)
  tab.focus(bench())
  press_all(tab, [("n", 2), ("shift+up", 2), ("enter", 1), ("n", 3), ("delete", 1)])
  expect slices(tab) == "1 slice" and has_handle(tab, 270.0, 0.8)
}

test "N grips a slice with Caps Lock or Shift on too" {
  tab = open_still()
  slice(tab, 90.0, 0.6)
  press_all(tab, [("N", 1), ("delete", 1)])
  expect slices(tab) == "0 slices"
}

test "an arrow with Ctrl or Alt doesn't steer, and Backspace removes the gripped slice" {
  tab = open_sliced(3, [(90.0, 0.6), (200.0, 0.7)])
  for key in ["n", "ctrl+right", "alt+down", "enter"] { tab.press(key) }
  expect saved_slices(tab) == [(90.0, 0.6), (200.0, 0.7)]
  for key in ["n", "backspace"] { tab.press(key) }
  expect saved_slices(tab) == [(200.0, 0.7)]
}

test "a keyboard's stroke ends when the focus leaves, or when the mouse takes over" {
  tab = open_still()
  tab.focus(bench())
  press_all(tab, [("shift+down", 4)])
  expect legend(tab) != pip_uncut
  tab.press("tab")
  expect legend(tab) == pip_uncut

  tab.press_in(bench(), "down")
  slice(tab, 120.0, 0.56)
  expect slices(tab) == "1 slice" and legend(tab) == pip_solved
}

test "the keys neither steer nor end the mouse's stroke" {
  tab = open_sliced(3, [(200.0, 0.7)])
  aim(tab, 0.0, 0.5)
  tab.pointer_down()
  for key in ["shift+right", "enter"] { tab.press(key) }
  expect saved_slices(tab) == [(200.0, 0.7)]
  tab.pointer_up()
  expect saved_slices(tab) == [(0.0, 0.5), (200.0, 0.7)]
}
