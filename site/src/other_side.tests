// Swapping sides, and sending one slice across.
import test_tabs
import ./helpers {
  aim, coach, has_handle, open_sliced, open_still, saved_cuts, score, shelf_label, slice,
}

with test_tabs

test "Swap sides wins Pip from the wrong side, in one step of Undo" {
  tab = open_still()
  expect tab.is_disabled("Swap sides")
  slice(tab, 300.0, 0.56)
  expect score(tab) == "32 of 48 readings fit" and not tab.is_visible("Look now")
  tab.click("Swap sides")
  expect coach(tab)[0] == "You've carved Pip!" and saved_cuts(tab) == [(120, 5600)]
  expect shelf_label(tab, 1) == "Carved in 1 slice"
  tab.click("Undo")
  expect has_handle(tab, 300.0, 0.56) and score(tab) == "32 of 48 readings fit"
}

test "S drops the stroke that's under way, and swaps once however long it's held" {
  tab = open_sliced(3, [(10.0, 0.6), (200.0, 0.7)])
  tab.pointer_down()
  aim(tab, 100.0, 0.4)
  tab.key_down("s")
  tab.key_repeat("s")
  tab.key_up("s")
  tab.pointer_up()
  expect saved_cuts(tab) == [(20, 7000), (190, 6000)]
}

test "S does nothing to an uncut stone, or to its first stroke" {
  tab = open_still()
  aim(tab, 90.0, 0.6)
  tab.pointer_down()
  tab.press("s")
  expect tab.is_disabled("Undo")
  tab.pointer_up()
  expect saved_cuts(tab) == [(90, 6000)]
}

test "swapping a stone that's the same on both sides isn't a step to undo" {
  tab = open_sliced(3, [(90.0, 0.6), (270.0, 0.6)])
  tab.click("Swap sides")
  tab.click("Undo")
  expect saved_cuts(tab) == [(90, 6000)]
}
