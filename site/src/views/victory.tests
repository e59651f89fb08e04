import json
import test_tabs { css }
import ../helpers {
  aim, click_reading, coach, color_at, is_like, open_still, settle, slice, slices,
}
import ../paint/color
import ../rules/game { Game }
import ../rules/logbook { Logbook }
import ../rules/moons { Moon }

with test_tabs

test "a win names the moon, and shows the hidden asteroid only then" {
  tab = open_still()
  aim(tab, 120.0, 0.56)
  tab.pointer_down()
  settle()
  expect not is_like(color_at(tab, 60.0, 1.0), color.truth) and not tab.is_visible("Next moon")
  tab.pointer_up()
  settle()
  expect is_like(color_at(tab, 60.0, 1.0), color.truth)
  expect coach(tab) == [
    "You've carved Pip!",
    "All 48 readings fit, with 1 slice. The real one is outlined in violet, and yours is 100% like it.",
  ]
  expect tab.is_disabled("Radar hint")
}

test "a shape that differs from the hidden one wins too" {
  // Pip covers 2.63 square radii. These take off 0.06 and 0.01 more, which leaves 97%.
  tab = open_still()
  slice(tab, 300.0, 0.965)
  slice(tab, 120.0, 0.525)
  expect coach(tab)[1].starts_with("All 48 readings fit, with 2 slices.")
  expect coach(tab)[1].ends_with("is 97% like it.")
}

test "a win isn't hidden behind a held reading, and doesn't outlast a slice that spoils it" {
  tab = open_still()
  tab.click("Look now")
  click_reading(tab, Moon(1), 1, 0.0)
  slice(tab, 120.0, 0.56)
  expect tab.is_visible("Next moon")
  slice(tab, 0.0, 0.4)
  expect not tab.is_visible("Next moon")
}

test "the next moon starts from the blank, with its own record and nothing to undo" {
  tab = open_still()
  slice(tab, 120.0, 0.56)
  tab.click("Next moon")
  expect tab.texts(css(".scoreboard h2")) == ["Biscuit"] and slices(tab) == "0 slices"
  expect tab.count(css(".night canvas")) == 1 and tab.is_disabled("Undo")
}

test "the real outline is drawn center on center with the model" {
  // Cutting at 0.5 in place of 0.56 moves the center of mass 0.027 radii away from the cut.
  tab = open_still()
  slice(tab, 120.0, 0.5)
  settle()
  expect is_like(color_at(tab, 300.0, 1.027), color.truth)
}

fn logbook_with_a_win_on(number: moons.Number) -> Text {
  var book = Logbook {}
  _ = book.write_move(Game(Moon(number)), Game(Moon(number), cuts: Moon(number).asteroid.cuts()))
  json.encode(book)
}

test "each stray leads to the next" {
  tab = open_still(logbook: logbook_with_a_win_on(9998))
  tab.click("Next moon")
  expect tab.texts(css(".scoreboard h2")) == ["Stray 9999"]
}

test "the last moon has none after it" {
  tab = open_still(logbook: logbook_with_a_win_on(9999))
  expect coach(tab)[0] == "You've carved Stray 9999!" and not tab.is_visible("Next moon")
}
