import test_tabs { css }
import ../helpers { coach, legend, open_still, slice, solved }

with test_tabs

test "the shelf lists each moon's progress, and goes back to a moon as it was left" {
  tab = open_still()
  tab.click("Radar hint")
  slice(tab, 120.0, 0.56)
  tab.click("Next moon")
  slice(tab, 90.0, 0.7)
  tab.click("Moons")
  expect tab.texts(css(".shelf strong"))
    == ["Pip", "Biscuit", "Flint", "Masquerade", "Anvil", "Old Tooth", "Stray 7"]
  expect tab.texts(css(".shelf small"))[..3]
    == ["Carved in 1 slice, with radar", "Under way", "Uncut"]

  // Biscuit's slice is seven tenths of the way out, on the right.
  expect (tab.attribute(css(".shelf li:nth-child(2) polygon"), "points") else "").contains(
    "70.0,-71.4"
  )

  tab.click(css(".shelf li:first-child button"))
  expect tab.count(css(".shelf")) == 0 and legend(tab) == solved
}

test "a win stays on the shelf after a fresh stone" {
  tab = open_still()
  slice(tab, 120.0, 0.56)
  tab.click("Fresh stone")
  tab.click("Moons")
  expect tab.texts(css(".shelf small"))[0] == "Carved in 1 slice"
}

test "a reading that's held on a third night is let go for a moon with only two" {
  tab = open_still()
  tab.click("Moons")
  tab.click(css(".shelf li:nth-child(3) button"))
  tab.click("Look now")
  tab.click("Look now")
  tab.press_in("Night 3's readings", "right")
  expect coach(tab)[0].starts_with("Night 3 at 0°")
  tab.click("Moons")
  tab.click(css(".shelf li:first-child button"))
  expect coach(tab)[0].starts_with("Cut the stone") and tab.count(css(".night")) == 2
}

test "the shelf draws the stone that won, and not the one that's being cut" {
  tab = open_still(logbook: `{"current": 5}`)
  for (degrees, radii) in [(0.0, 0.44), (115.0, 0.74), (175.0, 0.56), (240.0, 0.76)] {
    slice(tab, degrees, radii)
  }

  tab.click("Fresh stone")
  tab.click("Moons")
  expect tab.texts(css(".shelf small"))[4] == "Carved in 4 slices"

  // Anvil's top is level, 44 above the axle. Its faces at 115° and 175° meet at this corner.
  points = tab.attribute(css(".shelf li:nth-child(5) polygon"), "points") else ""
  expect points.contains(",-44.0") and points.contains("57.8,51.2")
}

test "a hint that's taken after a win doesn't count against it" {
  tab = open_still()
  slice(tab, 120.0, 0.56)
  tab.click("Fresh stone")
  tab.click("Radar hint")
  tab.click("Moons")
  expect tab.texts(css(".shelf small"))[0] == "Carved in 1 slice"
}
