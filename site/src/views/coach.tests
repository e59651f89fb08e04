// What the coach says of a reading and of a stroke. Its messages are in state/message.tests.
import test_tabs { css }
import ../helpers {
  aim, bench, coach, drag_the_middle_in, has_handle, open_sliced, open_still, pixel_at,
  point_at_reading, press_all, slice, slices, warnings,
}
import ../rules/moons { Moon }
import ../samples { four_faces, takes_one, takes_two, three_in_a_row, took_two }

with test_tabs

test "the coach gives a reading's figures, and what to try" {
  // Of the blank's facets, those from 185° to 350° shine on night 1, and up to 285° on night 2.
  tab = open_still()
  point_at_reading(tab, Moon(1), 1, 60.0)
  expect coach(tab) == [
    "Night 1 at 60°: your model is too bright",
    "The telescope read 74.9% ± 7.0. Yours gives 98.4%, from 34 glowing facets.",
    "Try slicing off one end of the glow. Click to hold this view.",
  ]
  tab.click("Look now")
  point_at_reading(tab, Moon(1), 2, 120.0)
  expect coach(tab)[0] == "Night 2 at 120°: your model is too dim"
  expect coach(tab)[1].ends_with("Yours gives 53.5%, from 21 glowing facets.")
  expect coach(tab)[2].starts_with("Try a flat face across the middle")
}

test "the figures say when a reading is just outside its margin, though they seem to fit" {
  tab = open_sliced(1, [(122.0, 0.65)])
  point_at_reading(tab, Moon(1), 1, 60.0)
  expect coach(tab)[..2] == [
    "Night 1 at 60°: your model is too bright",
    "The telescope read 74.9% ± 7.0. Yours gives 81.9%, just outside the margin, from 26 glowing facets.",
  ]
}

test "the figures say no more when they plainly fit" {
  tab = open_sliced(1, [(122.0, 0.64)])
  point_at_reading(tab, Moon(1), 1, 60.0)
  expect coach(tab)[..2] == [
    "Night 1 at 60°: your model fits",
    "The telescope read 74.9% ± 7.0. Yours gives 81.4%, from 26 glowing facets.",
  ]
}

test "the figures say when a reading is just inside its margin, though they seem to miss" {
  tab = open_sliced(3, [(70.0, 0.8)])
  point_at_reading(tab, Moon(3), 1, 120.0)
  expect coach(tab)[..2] == [
    "Night 1 at 120°: your model fits",
    "The telescope read 78.4% ± 7.3. Yours gives 85.8%, just inside the margin, from 27 glowing facets.",
  ]
}

test "when nothing glows, the advice is to slice a face that would" {
  tab = open_sliced(3, [(0.0, 0.3), (120.0, 0.3), (240.0, 0.3)])
  for _ in 0..2 { tab.click("Look now") }
  point_at_reading(tab, Moon(3), 3, 0.0)
  expect coach(tab) == [
    "Night 3 at 0°: your model is too dim",
    "The telescope read 51.5% ± 7.5. Yours gives 0.0%, from 0 glowing facets.",
    "Nothing faces both the sun and the telescope. Slice a face that does. Click to hold this view.",
  ]
}

test "the warning follows a stroke in and out again" {
  tab = open_sliced(6, four_faces)
  aim(tab, 50.0, 0.4)
  expect warnings(tab).is_empty()
  aim(tab, 50.0, 1.1)
  tab.pointer_down()
  aim(tab, 50.0, 0.6)
  expect warnings(tab).is_empty()
  aim(tab, 50.0, 0.4)
  expect coach(tab)[0] == "Let go to slice here" and warnings(tab) == [takes_one]
  aim(tab, 50.0, 0.6)
  tab.pointer_up()
  expect slices(tab) == "5 slices" and warnings(tab).is_empty()
}

type Input = mouse | finger | keys

test "the slice that's moved isn't counted, by mouse, finger or keys" {
  set_time_limit(2m)
  (tab, input) = (open_sliced(3, three_in_a_row), each(Input.all))
  match input {
    :mouse => drag_the_middle_in(tab)
    :finger => {
      (from, to) = (pixel_at(tab, 90.0, 0.75), pixel_at(tab, 90.0, 0.3))
      tab.finger_down(bench(), from.x, from.y)
      tab.finger_move(bench(), to.x, to.y)
    }
    :keys => press_all(tab, [("n", 2), ("shift+down", 4), ("down", 5)])
  }

  expect warnings(tab) == [takes_two]
  match input {
    :mouse => tab.pointer_up()
    :finger => tab.finger_up()
    :keys => tab.press("enter")
  }

  expect slices(tab) == "1 slice" and coach(tab) == [took_two]
  tab.click("Undo")
  expect three_in_a_row.all(((degrees, radii)) => has_handle(tab, degrees, radii))
}

test "dragging a slice off, Delete and Fresh stone don't speak of other slices" {
  tab = open_sliced(3, three_in_a_row)
  aim(tab, 90.0, 0.75)
  tab.pointer_down()
  aim(tab, 90.0, 1.1)
  expect warnings(tab).is_empty()
  tab.pointer_up()
  expect slices(tab) == "2 slices" and warnings(tab).is_empty()
  press_all(tab, [("n", 1), ("delete", 1)])
  expect slices(tab) == "1 slice" and warnings(tab).is_empty()
  tab.click("Fresh stone")
  expect slices(tab) == "0 slices" and warnings(tab).is_empty()
}

test "the coach warns that Enter will remove a slice that's been eased off the stone" {
  tab = open_still()
  slice(tab, 90.0, 0.6)
  press_all(tab, [("n", 1), ("shift+up", 4)])
  expect coach(tab)[0] == "Press Enter to remove this slice"
  tab.press("enter")
  expect slices(tab) == "0 slices"
}

test "the coach says what a stroke will do, by keyboard as by mouse" {
  set_time_limit(3m)
  (by_keys, is_gripped, is_on_stone) = (each(true, false), each(true, false), each(true, false))
  tab = open_still()
  slice(tab, 0.0, 0.6)
  if by_keys {
    tab.press(if is_gripped { "n" } else { "down" })
    press_all(tab, [(if is_on_stone { "shift+right" } else { "shift+up" }, 9)])
  } else {
    aim(tab, 0.0, if is_gripped { 0.6 } else { 0.9 })
    tab.pointer_down()
    if is_on_stone { aim(tab, 90.0, 0.6) } else { aim(tab, 0.0, 1.1) }
  }

  promise = coach(tab)[0]
  if by_keys { tab.press("enter") } else { tab.pointer_up() }
  tab.hover(css("h1"))
  expect promise.starts_with("Press Enter") == (by_keys and (is_gripped or is_on_stone))
  expect promise.ends_with("to slice here")
    == has_handle(tab, 90.0, if by_keys and not is_gripped { 0.9 } else { 0.6 })
  expect promise.ends_with("to remove this slice") == (slices(tab) == "0 slices")
}
