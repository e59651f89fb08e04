import test_tabs { css, open_tab, role, wait }
import ./helpers {
  aim, bench, click_reading, coach, graph, legend, open_sliced, open_still, settle, slice, slices,
  verdicts,
}
import ./rules/moons { Moon }
import ./samples { pip_uncut }

with test_tabs

test "the README's three steps win Pip, wherever the stone has spun to, and with a rough aim" {
  set_time_limit(3m)
  (spun_for, degrees, radii) = each((0s, 180.0, 0.56), (4s, 177.0, 0.52), (11s, 183.0, 0.6))
  tab = open_tab("/")
  tab.set_frame_rate(10)
  wait(spun_for)
  expect tab.is_visible("Pause")
  click_reading(tab, Moon(1), 1, 60.0)
  wait(1s)
  expect coach(tab)[0] == "Night 1 at 60°: your model is too bright"
  aim(tab, degrees, radii)
  tab.pointer_down()
  settle()
  expect verdicts(tab, Moon(1), 1) == ".".repeat(24)
  tab.pointer_up()
  expect coach(tab)[0] == "You've carved Pip!"
}

test "the first night shows the blank too bright whenever Pip's flat side is edge-on" {
  // That side faces 120°, so it's edge-on to the sun after turns of 60° and 240°.
  tab = open_still()
  expect verdicts(tab, Moon(1), 1) == "...vvv.........vvv......"
  expect tab.texts(css(".score")) == ["18 of 48 readings fit"]
  expect legend(tab) == pip_uncut
  expect tab.texts(css(".count")) == ["18 of 24 fit"]
  expect tab.count(css(".pips i")) == 48 and tab.count(css(".pips .part-too_bright")) == 6
}

test "looking at the next night adds its graph, and moves its readings into the score" {
  tab = open_still()
  expect tab.count(graph(2)) == 0
  tab.click("Look now")
  settle()
  expect verdicts(tab, Moon(1), 2) == "..vvv..^^^.vvv.........."
  expect legend(tab) == "33 fit, 12 too bright, 3 too dim, 0 to come"
  expect tab.texts(css(".count")) == ["18 of 24 fit", "15 of 24 fit"]
  expect tab.has_text(css(".night"), "seen 70° from the sun's direction")
  expect not tab.is_visible("Look now")
}

test "random clicks and keys never break the page" {
  set_time_limit(3m)
  open_still().run_random_steps(40)
}

test "a double click that closes a dialog does nothing to what's behind it" {
  set_time_limit(3m)
  tab = open_sliced(3, [])

  // In a shorter window, the help covers the toolbar.
  tab.resize(1400, 1200)
  slice(tab, 90.0, 0.7)
  tab.hover(css("h1"))
  (dialog, untouched) = (each("Moons", "How to play"), tab.screen())

  // These shares of their widths are clear of both dialogs.
  for (target, share) in [
    (bench(), 0.3), ("Fresh stone", 0.5), ("Radar hint", 0.5), ("Swap sides", 0.5), ("Keep", 0.5),
    (graph(1), 0.9),
  ] {
    behind = tab.bounding_box(target)
    tab.click(dialog)
    front = tab.bounding_box(role(:dialog))
    x = behind.x + share * behind.width - front.x
    tab.point_at(role(:dialog), x, behind.y + behind.height / 2.0 - front.y)
    tab.double_click(role(:dialog))
    tab.hover(css("h1"))
    expect tab.screen() == untouched
    wait(1s)
  }

  slice(tab, 270.0, 0.7)
  expect slices(tab) == "2 slices"
}
