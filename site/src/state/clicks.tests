// Which presses make a double click. What one does to a handle's slice is in sending.tests.
import random
import test_tabs { BrowserTab, wait }
import ../helpers {
  Hand, aim, bench, click_at, coach, double_click_at, open_sliced, open_still, pixel_at,
  saved_slices, slices, warnings,
}
import ../rules/bearing
import ../samples { four_faces, gouged_tooth, took_one }

with test_tabs

test "a double click on bare stone makes one slice, and leaves it there" {
  tab = open_still()
  aim(tab, 90.0, 0.6)
  tab.double_click(bench())
  expect saved_slices(tab) == [(90.0, 0.6)]
  wait(1s)
  tab.double_click(bench())
  expect saved_slices(tab) == [(270.0, 0.6)]
}

fn to_the_right(pixels: F64) -> Point { Point { x: pixels, y: 0.0 } }

test "a shaky double click or tap on bare stone makes one slice, and says what that cut away" {
  set_time_limit(2m)
  (hand, radii, apart, slip, reach) = each(
    (Hand.mouse, 0.1, 1.0, 0.0, 0.25),
    (Hand.mouse, 0.4, 0.0, 1.0, 0.4),
    (Hand.finger, 0.4, 3.0, 2.0, 0.4),
  )
  tab = open_sliced(6, four_faces)
  if hand == :finger { tab.resize(390, 700) }
  at = pixel_at(tab, 50.0, radii)
  click_at(tab, hand, at)
  wait(120ms)
  click_at(tab, hand, at + to_the_right(apart), slip: slip)
  expect saved_slices(tab) == [(50.0, reach)] + four_faces[1..]
  expect coach(tab) == [took_one]
  tab.click("Undo")
  expect saved_slices(tab) == four_faces
}

test "any double click or tap on bare stone does just what its first click does alone" {
  set_time_limit(5m)
  (hand, grip, slip, seed) = each((Hand.mouse, 15.0, 4.0, 1), (Hand.finger, 26.0, 10.0, 2))
  tab = open_sliced(6, four_faces)
  handles = four_faces.map(((degrees, radii)) => pixel_at(tab, degrees, radii))
  var rng = random.new(seed), losses = 0

  // The clicks go from the axle out to the rim.
  for step in 0..20 {
    at = pixel_at(tab, 360.0 * rng.float(), 0.05 * F64(step))
    if handles.any(handle => (handle - at).length() <= grip + 1.0) { continue }
    click_at(tab, hand, at, slip: 0.95 * slip * rng.float())
    (cuts, screen) = (saved_slices(tab), tab.screen())
    if not warnings(tab).is_empty() { losses += 1 }

    wait(Duration.from_ms(rng.below(400)))
    beside = at + bearing.toward(360.0 * rng.float(), distance: 0.95 * grip * rng.float())
    click_at(tab, hand, beside, slip: 0.95 * slip * rng.float())
    expect saved_slices(tab) == cuts and tab.screen() == screen
    if cuts != four_faces { tab.press("ctrl+z") }
    expect saved_slices(tab) == four_faces
  }

  expect losses > 0
}

type Excess = late | far | long_press | dragged

test "a second press on bare stone is a stroke if it's later, further or longer than a click" {
  set_time_limit(2m)
  (tab, excess) = (open_sliced(3, []), each(Excess.all))
  at = pixel_at(tab, 0.0, 0.1)
  click_at(tab, :mouse, at)
  wait(if excess == :late { 600ms } else { 100ms })
  beside = at + to_the_right(if excess == :far { 17.0 } else { 3.0 })
  tab.point_at(bench(), beside.x, beside.y)
  tab.pointer_down()
  if excess == :long_press { wait(600ms) }
  if excess == :dragged { tab.point_at(bench(), beside.x + 5.0, beside.y) }
  tab.pointer_up()
  expect slices(tab) == "2 slices"
  tab.click("Undo")
  expect saved_slices(tab) == [(0.0, 0.25)]
}

test "a second press on bare stone that's dragged moves the new slice, as a step of its own" {
  tab = open_sliced(6, four_faces)
  click_at(tab, :mouse, pixel_at(tab, 50.0, 0.4))
  wait(120ms)
  tab.pointer_down()
  aim(tab, 50.0, 0.6)
  tab.pointer_up()
  expect saved_slices(tab) == [(50.0, 0.6)] + four_faces[1..]
  tab.click("Undo")
  expect saved_slices(tab) == gouged_tooth
  tab.click("Undo")
  expect saved_slices(tab) == four_faces
}

type Spoiler = pause | other_handle | long_press | drag_and_back | swap

test "two presses aren't a double click if either is more than a click, or something comes between" {
  set_time_limit(2m)
  tab = open_sliced(3, [(0.0, 0.6), (90.0, 0.7)])
  at = pixel_at(tab, 90.0, 0.7)
  click_at(tab, :mouse, at)
  match each(Spoiler.all) {
    :pause => wait(600ms)
    :other_handle => click_at(tab, :mouse, pixel_at(tab, 0.0, 0.6))
    :long_press => {
      tab.pointer_down()
      wait(600ms)
      tab.pointer_up()
    }
    :drag_and_back => {
      tab.pointer_down()
      aim(tab, 90.0, 0.5)
      aim(tab, 90.0, 0.7)
      tab.pointer_up()
    }
    :swap => for _ in 0..2 { tab.press("s") }
  }

  click_at(tab, :mouse, at)
  expect saved_slices(tab) == [(0.0, 0.6), (90.0, 0.7)]
}

test "a slight drag nudges a slice, and a drag straight after a click moves it" {
  tab = open_sliced(3, [(90.0, 0.6)])
  click_at(tab, :mouse, pixel_at(tab, 90.0, 0.6), slip: 2.0)
  expect 0.605 < saved_slices(tab)[0].1 < 0.615
  tab.pointer_down()
  aim(tab, 0.0, 0.7)
  tab.pointer_up()
  expect saved_slices(tab) == [(0.0, 0.7)]
}

test "a double click on bare stone cuts nothing if its first click is dropped for another tab's work" {
  tab = open_sliced(3, [])
  theirs = `{"current":3,"entries":[[3,{"cuts":[{"facing":0,"reach":7000}]}]]}`
  tab.store(:unsent, "chisel-logbook", theirs, is_heard: false)
  double_click_at(tab, :mouse, pixel_at(tab, 90.0, 0.6))
  expect saved_slices(tab) == [(0.0, 0.7)] and slices(tab) == "1 slice"
}

test "of four quick clicks on bare stone, the third is a new one, and the fourth sends the slice across" {
  tab = open_sliced(3, [])
  at = pixel_at(tab, 90.0, 0.6)
  for degrees in [90.0, 90.0, 90.0, 270.0] {
    click_at(tab, :mouse, at)
    expect saved_slices(tab) == [(degrees, 0.6)]
    wait(120ms)
  }

  tab.click("Undo")
  expect saved_slices(tab) == [(90.0, 0.6)]
  tab.click("Undo")
  expect saved_slices(tab).is_empty() and tab.is_disabled("Undo")
}

test "a second click on the handle that the first one made adds nothing, however far off that is" {
  tab = open_sliced(3, [])
  click_at(tab, :mouse, pixel_at(tab, 90.0, 0.05))
  wait(120ms)
  click_at(tab, :mouse, pixel_at(tab, 90.0, 0.25), slip: 3.0)
  expect saved_slices(tab) == [(90.0, 0.25)]
}
