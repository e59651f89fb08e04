import test_tabs { css, wait }
import ../helpers {
  aim, bench, color_at, graph, has_handle, is_like, legend, open_still, pixel_at, plot_of, settle,
  slice,
}
import ../rules/light
import ../rules/moons { Moon }
import ../samples { pip_solved, pip_uncut }

with test_tabs

test "a slice takes off the stone beyond it, and the curve dips to match" {
  tab = open_still()
  expect color_at(tab, 110.0, 0.75).r > 40
  slice(tab, 120.0, 0.56)
  expect has_handle(tab, 120.0, 0.56) and legend(tab) == pip_solved
  expect color_at(tab, 110.0, 0.75).r < 20

  // At 60° the flat side is edge-on, and the law's integral over the rim that's left is 74.2%.
  dip = plot_of(tab, Moon(1), 1).place(60, light.full * 742 / 1000)
  expect is_like(tab.color_at(graph(1), dip.x, dip.y), color.sunlight)
}

test "aiming shows a ghost of the curve, and changes nothing" {
  tab = open_still()
  frame = plot_of(tab, Moon(1), 1)
  aim(tab, 120.0, 0.56)
  settle()
  expect legend(tab) == pip_uncut

  // On its way down to the dip, the ghost passes between the readings at 30° and 45°.
  on_the_way = List.filled_by(8, i => {
    view = light.View { telescope: 262, turn: 34 + i }
    frame.place(view.turn, light.brightness(Moon(1).asteroid, view))
  })

  expect on_the_way.any(at => is_like(tab.color_at(graph(1), at.x, at.y), color.starlight))
}

test "the score and the curve follow a stroke, but no night comes until it's let go" {
  tab = open_still()
  aim(tab, 120.0, 0.56)
  tab.pointer_down()
  expect legend(tab) == "24 fit, 0 too bright, 0 too dim, 24 to come"
  expect tab.texts(css(".count")) == ["24 of 24 fit"]
  settle()
  dip = plot_of(tab, Moon(1), 1).place(60, light.full * 742 / 1000)
  expect is_like(tab.color_at(graph(1), dip.x, dip.y), color.sunlight)

  aim(tab, 120.0, 1.1)
  tab.pointer_up()
  expect legend(tab) == pip_uncut
}

test "a slice can be moved by its handle, and the stone grows back behind it" {
  tab = open_still()
  slice(tab, 30.0, 0.4)
  aim(tab, 30.0, 0.4)
  tab.pointer_down()
  aim(tab, 120.0, 0.56)
  tab.pointer_up()
  expect legend(tab) == pip_solved and not has_handle(tab, 30.0, 0.4)
}

test "a handle doesn't jump when it's gripped off center" {
  tab = open_still()
  slice(tab, 120.0, 0.56)
  aim(tab, 125.0, 0.56)
  tab.pointer_down()
  aim(tab, 125.0, 0.565)
  tab.pointer_up()
  expect has_handle(tab, 120.0, 0.56) and not has_handle(tab, 126.0, 0.56)
}

test "a slice that's dragged off the stone is gone, even if the pointer leaves the stage" {
  tab = open_still()
  slice(tab, 90.0, 0.5)
  expect legend(tab) != pip_uncut
  tab.pointer_down()
  aim(tab, 90.0, 2.5)
  tab.pointer_up()
  expect legend(tab) == pip_uncut
}

test "a right click doesn't cut" {
  tab = open_still()
  aim(tab, 120.0, 0.56)
  tab.right_click(bench())
  expect legend(tab) == pip_uncut
}

test "a second finger neither steers nor ends the first one's stroke" {
  tab = open_still(has_touch: true)
  (first, second) = (pixel_at(tab, 120.0, 0.56), pixel_at(tab, 0.0, 0.3))
  tab.finger_down(bench(), first.x, first.y)
  tab.finger_down(bench(), second.x, second.y, finger: 2)
  tab.finger_move(bench(), second.x + 20.0, second.y, finger: 2)
  tab.finger_up(finger: 2)
  expect legend(tab) == "24 fit, 0 too bright, 0 too dim, 24 to come"
  tab.finger_up()
  expect legend(tab) == pip_solved
}

test "a touch that's interrupted cuts nothing" {
  tab = open_still(has_touch: true)
  at = pixel_at(tab, 120.0, 0.56)
  tab.finger_down(bench(), at.x, at.y)
  tab.cancel_touch()
  expect legend(tab) == pip_uncut
}

test "the stone spins clockwise, holds still under the chisel, and is cut where it has turned to" {
  tab = open_still()
  tab.click("Spin")
  wait(2500ms)
  aim(tab, 180.0, 1.1)
  wait(3s)
  slice(tab, 180.0, 0.56)
  expect legend(tab) == pip_solved
}

test "a paused stone stays where it is" {
  tab = open_still()
  slice(tab, 120.0, 0.56)
  tab.click("Spin")
  tab.click("Pause")
  wait(4s)
  expect has_handle(tab, 120.0, 0.56)
  tab.click("Spin")
  wait(3s)
  expect not has_handle(tab, 120.0, 0.56)
}

test "an offcut drifts away from the stone, and then is gone" {
  tab = open_still()
  tab.set_reduced_motion(false)
  slice(tab, 90.0, 0.5)
  wait(300ms)
  expect color_at(tab, 92.0, 1.1).r > 20
  wait(1.5s)
  expect color_at(tab, 92.0, 1.1).r < 10
}
