import test_tabs { css }
import ../helpers { choose_moon, coach, legend, open_sliced, open_still, slice, slices }
import ../rules/game { Game }
import ../rules/logbook { Logbook }
import ../rules/moons { Moon }
import ../rules/shape { Cut }
import ../samples { pip_solved }

with test_tabs

test "the shelf lists each moon's progress, and goes back to a moon as it was left" {
  tab = open_still()
  tab.click("Radar hint")
  slice(tab, 120.0, 0.56)
  tab.click("Next moon")
  slice(tab, 90.0, 0.7)
  tab.click("Moons")
  expect tab.texts(css(".shelf strong"))
    == ["Pip", "Biscuit", "Flint", "Masquerade", "Anvil", "Old Tooth", "Stray 7"]
  expect tab.texts(css(".shelf small"))[..3]
    == ["Carved in 1 slice, with radar", "Under way", "Uncut"]

  // Biscuit's slice is seven tenths of the way out, on the right.
  expect (tab.attribute(css(".shelf li:nth-child(2) polygon"), "points") else "").contains(
    "70.0,-71.4"
  )

  tab.click(css(".shelf li:first-child button"))
  expect tab.count(css(".shelf")) == 0 and legend(tab) == pip_solved
}

test "a win stays on the shelf after a fresh stone" {
  tab = open_still()
  slice(tab, 120.0, 0.56)
  tab.click("Fresh stone")
  tab.click("Moons")
  expect tab.texts(css(".shelf small"))[0] == "Carved in 1 slice"
}

test "a reading that's held on a third night is let go for a moon with only two" {
  tab = open_still()
  tab.click("Moons")
  choose_moon(tab, 3)
  tab.click("Look now")
  tab.click("Look now")
  tab.press_in("Night 3's readings", "right")
  expect coach(tab)[0].starts_with("Night 3 at 0°")
  tab.click("Moons")
  tab.click(css(".shelf li:first-child button"))
  expect coach(tab)[0].starts_with("Cut the stone") and tab.count(css(".night")) == 2
}

test "the shelf draws the stone that won, and not the one that's being cut" {
  tab = open_sliced(5, [(0.0, 0.44), (115.0, 0.74), (175.0, 0.56), (240.0, 0.76)])
  tab.click("Fresh stone")
  tab.click("Moons")
  expect tab.texts(css(".shelf small"))[4] == "Carved in 4 slices"

  // Anvil's top is level, 44 above the axle. Its faces at 115° and 175° meet at this corner.
  points = tab.attribute(css(".shelf li:nth-child(5) polygon"), "points") else ""
  expect points.contains(",-44.0") and points.contains("57.8,51.2")
}

test "a hint that's taken after a win doesn't count against it" {
  tab = open_still()
  slice(tab, 120.0, 0.56)
  tab.click("Fresh stone")
  tab.click("Radar hint")
  tab.click("Moons")
  expect tab.texts(css(".shelf small"))[0] == "Carved in 1 slice"
}

type Step = win_in_one | win_in_two | fresh_stone | hint

test "the shelf gives the fewest slices, with radar only if every such win came after a hint" {
  (flat_side, nick) = (Cut { facing: 120, reach: 5600 }, Cut { facing: 250, reach: 9800 })
  var book = Logbook {}, game = Game(Moon(1)), wins = List<(Int, Bool)>()
  for step in [each(Step.all), each(Step.all), each(Step.all), each(Step.all)] {
    before = game
    match step {
      :win_in_one => game.recut([flat_side])
      :win_in_two => game.recut([flat_side, nick])
      :fresh_stone => game.recut([])
      :hint => game.ping()
    }

    expect book.write_move(before, game)
    if game.is_won() {
      wins.push((game.model.cuts().size, not game.echoes.is_empty()))
    }

    (fewest, had_radar) = wins.min() else continue
    expect progress(book.entry(1))
      == "Carved in {fewest.with_noun("slice", "slices")}{if had_radar { ", with radar" } else { "" }}"
  }
}

const flat_side_text = `{"facing":120,"reach":5600}`

test "a win that the first version saved keeps its label, through a later hint too" {
  (echoes, label) =
    each(("", "Carved in 1 slice"), (flat_side_text, "Carved in 1 slice, with radar"))
  tab = open_still(
    logbook: `{"entries":[[1,{"echoes":[` + echoes + `],"best":[` + flat_side_text + "]}]]}"
  )
  tab.press("r")
  tab.click("Look now")
  tab.click("Moons")
  expect tab.texts(css(".shelf small"))[0] == label
}

test "a double click on a moon opens it, and doesn't cut it" {
  tab = open_sliced(3, [])
  tab.click("Moons")
  tab.double_click(css(".shelf li:first-child button"))
  expect tab.texts(css(".scoreboard h2")) == ["Pip"] and slices(tab) == "0 slices"
}
