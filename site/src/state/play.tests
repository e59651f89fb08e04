import test_tabs { css, open_blank_tab }
import ../helpers { coach, has_handle, legend, open_still, slice, slices, solved, uncut }

with test_tabs

test "the moon, its slices, its nights and its echoes are there after a reload" {
  tab = open_still()
  slice(tab, 120.0, 0.56)
  tab.click("Next moon")
  slice(tab, 90.0, 0.7)
  tab.click("Look now")
  tab.click("Radar hint")
  tab.reload()
  expect tab.texts(css(".scoreboard h2")) == ["Biscuit"] and has_handle(tab, 90.0, 0.7)
  expect tab.count(css(".night canvas")) == 2
  expect coach(tab)[0] == "Radar has found 1 of 2 flat faces"
}

test "a second tab takes up the first one's slices, and can't undo them" {
  set_time_limit(2m)
  (first, second) = (open_still(), open_still())
  slice(second, 0.0, 0.9)
  expect slices(first) == "1 slice" and second.is_enabled("Undo")
  slice(first, 180.0, 0.9)
  expect slices(second) == "2 slices" and second.is_disabled("Undo")
}

test "tabs on different moons leave each other alone" {
  set_time_limit(2m)
  (first, second) = (open_still(), open_still())
  slice(first, 120.0, 0.56)
  first.click("Next moon")
  slice(second, 0.0, 0.9)
  slice(first, 90.0, 0.7)
  expect slices(first) == "1 slice" and slices(second) == "2 slices"
  expect first.is_enabled("Undo") and second.is_enabled("Undo")
}

test "a logbook that can't be read gives a new game" {
  tab = open_blank_tab()
  tab.store(:local, "chisel-logbook", `{"current": 0}`)
  tab.visit("/")
  expect legend(tab) == uncut
}

test "the game can be played when nothing can be saved" {
  tab = open_still()
  tab.set_storage_full(true)
  slice(tab, 120.0, 0.56)
  expect legend(tab) == solved
}
