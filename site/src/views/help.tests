import test_tabs { css, role }
import ../helpers { kept, open_still, saved_slices, slice }

with test_tabs

test "the help opens and closes, and the game's keys do nothing behind it" {
  tab = open_still()
  tab.click("How to play")
  expect tab.has_text(role(:dialog), "faces both the sun and the telescope")
  tab.press("r")
  tab.press("escape")
  expect tab.count(role(:dialog)) == 0 and tab.is_enabled("Radar hint")
}

test "the help explains the other side and kept stones, and the coach points to them on night 2" {
  tab = open_still()
  slice(tab, 300.0, 0.56)
  for phrase in ["Keep this stone", "Swap sides", "double-click a handle"] {
    expect tab.has_text(css(".coach"), phrase)
  }

  tab.click("How to play")
  for phrase in [
    "Swap sides moves",
    "double-tap a handle",
    "Keep sets aside",
    "Use makes",
    "Discard removes",
  ] {
    expect tab.has_text(role(:dialog), phrase)
  }

  expect ["S", "X", "K"].all(key => tab.texts(css("dialog kbd kbd")).has(key))
  for key in ["s", "k", "escape"] { tab.press(key) }
  expect saved_slices(tab) == [(300.0, 0.56)] and kept(tab).is_empty()
}

test "the help explains why a graph runs past a full turn, and its heading's marks" {
  tab = open_still()
  tab.click("How to play")
  for phrase in ["past a full turn to 390°", "too bright (▼) or too dim (▲)", "count once"] {
    expect tab.has_text(role(:dialog), phrase)
  }
}
