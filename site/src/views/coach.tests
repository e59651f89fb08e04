import test_tabs { BrowserTab }
import ../helpers { aim, coach, has_handle, open_still, slice, slices, warnings }

with test_tabs

const took_one = "That cut away 1 other slice. Undo brings it back."

const four_faces = [(30.0, 0.72), (95.0, 0.52), (170.0, 0.78), (235.0, 0.56)]

fn open_old_tooth() -> BrowserTab {
  tab = open_still(logbook: `{"current": 6}`)
  for (degrees, radii) in four_faces { slice(tab, degrees, radii) }
  tab
}

test "a click that cuts away a slice says so, until Undo brings it back" {
  tab = open_old_tooth()
  aim(tab, 50.0, 0.2)
  tab.pointer_down()
  tab.pointer_up()
  expect slices(tab) == "4 slices" and coach(tab) == [took_one]
  tab.click("Undo")
  expect slices(tab) == "4 slices" and warnings(tab).is_empty()
  expect four_faces.all(((degrees, radii)) => has_handle(tab, degrees, radii))
  tab.click("Redo")
  expect has_handle(tab, 50.0, 0.25) and warnings(tab).is_empty()
}
