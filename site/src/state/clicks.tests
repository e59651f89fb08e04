import random
import test_tabs { BrowserTab, wait }
import ../helpers {
  aim, bench, coach, four_faces, open_sliced, open_still, pixel_at, saved_cuts, slice, slices,
  warnings, has_handle, score, shelf_label,
}
import ../rules/bearing

with test_tabs

type Hand = mouse | finger

// The pointer slips this many pixels to the right while it's down.
fn click_at(tab: BrowserTab, hand: Hand, at: Point, slip: F64 = 0.0) {
  match hand {
    :mouse => {
      tab.point_at(bench(), at.x, at.y)
      tab.pointer_down()
      if slip > 0.0 { tab.point_at(bench(), at.x + slip, at.y) }
      tab.pointer_up()
    }
    :finger => {
      tab.finger_down(bench(), at.x, at.y)
      if slip > 0.0 { tab.finger_move(bench(), at.x + slip, at.y) }
      tab.finger_up()
    }
  }
}

fn double_click_at(tab: BrowserTab, hand: Hand, at: Point, slip: F64 = 0.0) {
  click_at(tab, hand, at, slip: slip)
  wait(200ms)
  click_at(tab, hand, at, slip: slip)
}

test "a double click or tap sends a slice exactly across in one step, even if the hand slips" {
  set_time_limit(2m)
  tab = open_sliced(2, [(40.0, 0.64), (345.0, 0.54)])
  double_click_at(tab, each(Hand.all), pixel_at(tab, 345.0, 0.54), slip: each(0.0, 3.0))
  expect saved_cuts(tab) == [(40, 6400), (165, 5400)] and coach(tab)[0] == "You've carved Biscuit!"
  tab.click("Undo")
  expect saved_cuts(tab) == [(40, 6400), (345, 5400)]
  tab.click("Undo")
  expect saved_cuts(tab) == [(40, 6400)]
}

test "a double click that finds nothing across leaves the stone, Undo and Redo as they were" {
  tab = open_sliced(3, [(90.0, 0.75), (270.0, 0.3), (0.0, 0.7)])
  tab.click("Undo")
  double_click_at(tab, :mouse, pixel_at(tab, 90.0, 0.75), slip: each(0.0, 3.0))
  expect coach(tab) == ["There's nothing to slice on the other side."]
  expect saved_cuts(tab) == [(90, 7500), (270, 3000)]
  tab.click("Redo")
  expect saved_cuts(tab) == [(0, 7000), (90, 7500), (270, 3000)]
  for _ in 0..2 { tab.click("Undo") }
  expect saved_cuts(tab) == [(90, 7500)]
}

test "a double click or tap sends a slice across while the stone spins" {
  tab = open_sliced(3, [(0.0, 0.9)])
  tab.click("Spin")
  wait(2500ms)

  // The first click only just reaches the handle, which then turns further from it.
  hand = each(Hand.all)
  at = pixel_at(tab, if hand == :finger { 54.0 } else { 57.0 }, 0.9)
  click_at(tab, hand, at)
  wait(400ms)
  click_at(tab, hand, at)
  expect saved_cuts(tab) == [(180, 9000)]
}

test "a double click on bare stone makes one slice, and leaves it there" {
  tab = open_still()
  aim(tab, 90.0, 0.6)
  tab.double_click(bench())
  expect saved_cuts(tab) == [(90, 6000)]
  wait(1s)
  tab.double_click(bench())
  expect saved_cuts(tab) == [(270, 6000)]
}

const four_cuts: List<(Int, Int)> = [(30, 7200), (95, 5200), (170, 7800), (235, 5600)]

fn to_the_right(pixels: F64) -> Point { Point { x: pixels, y: 0.0 } }

test "a shaky double click or tap on bare stone makes one slice, and says what that cut away" {
  set_time_limit(2m)
  (hand, radii, apart, slip, reach) = each(
    (Hand.mouse, 0.1, 1.0, 0.0, 2500),
    (Hand.mouse, 0.4, 0.0, 1.0, 4000),
    (Hand.finger, 0.4, 3.0, 2.0, 4000),
  )
  tab = open_sliced(6, four_faces)
  if hand == :finger { tab.resize(390, 700) }
  at = pixel_at(tab, 50.0, radii)
  click_at(tab, hand, at)
  wait(120ms)
  click_at(tab, hand, at + to_the_right(apart), slip: slip)
  expect saved_cuts(tab) == [(50, reach)] + four_cuts[1..]
  expect coach(tab) == ["That cut away 1 other slice. Undo brings it back."]
  tab.click("Undo")
  expect saved_cuts(tab) == four_cuts
}

test "any double click or tap on bare stone does just what its first click does alone" {
  set_time_limit(5m)
  (hand, grip, slip, seed) = each((Hand.mouse, 15.0, 4.0, 1), (Hand.finger, 26.0, 10.0, 2))
  tab = open_sliced(6, four_faces)
  handles = four_faces.map(((degrees, radii)) => pixel_at(tab, degrees, radii))
  var rng = random.new(seed), losses = 0

  // The clicks go from the axle out to the rim.
  for step in 0..20 {
    at = pixel_at(tab, 360.0 * rng.float(), 0.05 * F64(step))
    if handles.any(handle => (handle - at).length() <= grip + 1.0) { continue }
    click_at(tab, hand, at, slip: 0.95 * slip * rng.float())
    (cuts, screen) = (saved_cuts(tab), tab.screen())
    if not warnings(tab).is_empty() { losses += 1 }

    wait(Duration.from_ms(rng.below(400)))
    beside = at + bearing.toward(360.0 * rng.float(), distance: 0.95 * grip * rng.float())
    click_at(tab, hand, beside, slip: 0.95 * slip * rng.float())
    expect saved_cuts(tab) == cuts and tab.screen() == screen
    if cuts != four_cuts { tab.press("ctrl+z") }
    expect saved_cuts(tab) == four_cuts
  }

  expect losses > 0
}

type Excess = late | far | long_press | dragged

test "a second press on bare stone is a stroke if it's later, further or longer than a click" {
  set_time_limit(2m)
  (tab, excess) = (open_sliced(3, []), each(Excess.all))
  at = pixel_at(tab, 0.0, 0.1)
  click_at(tab, :mouse, at)
  wait(if excess == :late { 600ms } else { 100ms })
  beside = at + to_the_right(if excess == :far { 17.0 } else { 3.0 })
  tab.point_at(bench(), beside.x, beside.y)
  tab.pointer_down()
  if excess == :long_press { wait(600ms) }
  if excess == :dragged { tab.point_at(bench(), beside.x + 5.0, beside.y) }
  tab.pointer_up()
  expect slices(tab) == "2 slices"
  tab.click("Undo")
  expect saved_cuts(tab) == [(0, 2500)]
}

test "a second press on bare stone that's dragged moves the new slice, as a step of its own" {
  tab = open_sliced(6, four_faces)
  click_at(tab, :mouse, pixel_at(tab, 50.0, 0.4))
  wait(120ms)
  tab.pointer_down()
  aim(tab, 50.0, 0.6)
  tab.pointer_up()
  expect saved_cuts(tab) == [(50, 6000)] + four_cuts[1..]
  tab.click("Undo")
  expect saved_cuts(tab) == [(50, 4000)] + four_cuts[1..]
  tab.click("Undo")
  expect saved_cuts(tab) == four_cuts
}

type Spoiler = pause | other_handle | long_press | drag_and_back | swap

test "two presses aren't a double click if either is more than a click, or something comes between" {
  set_time_limit(2m)
  tab = open_sliced(3, [(0.0, 0.6), (90.0, 0.7)])
  at = pixel_at(tab, 90.0, 0.7)
  click_at(tab, :mouse, at)
  match each(Spoiler.all) {
    :pause => wait(600ms)
    :other_handle => click_at(tab, :mouse, pixel_at(tab, 0.0, 0.6))
    :long_press => {
      tab.pointer_down()
      wait(600ms)
      tab.pointer_up()
    }
    :drag_and_back => {
      tab.pointer_down()
      aim(tab, 90.0, 0.5)
      aim(tab, 90.0, 0.7)
      tab.pointer_up()
    }
    :swap => for _ in 0..2 { tab.press("s") }
  }

  click_at(tab, :mouse, at)
  expect saved_cuts(tab) == [(0, 6000), (90, 7000)]
}

test "a slight drag still nudges a slice, and a drag straight after a click moves it" {
  tab = open_sliced(3, [(90.0, 0.6)])
  click_at(tab, :mouse, pixel_at(tab, 90.0, 0.6), slip: 2.0)
  expect 6050 < saved_cuts(tab)[0].1 < 6150
  tab.pointer_down()
  aim(tab, 0.0, 0.7)
  tab.pointer_up()
  expect saved_cuts(tab) == [(0, 7000)]
}

test "a double click doesn't take back what another tab has saved, before it or during it" {
  set_time_limit(2m)
  tab = open_sliced(3, [(90.0, 0.6)])
  theirs =
    `{"current":3,"entries":[[3,{"cuts":[{"facing":0,"reach":7000},{"facing":90,"reach":6000}]}]]}`
  (saved_before, is_heard) = (each(0, 1), each(true, false))
  for click in 0..2 {
    if click == saved_before {
      tab.store(:unsent, "chisel-logbook", theirs, is_heard: is_heard)
    }

    click_at(tab, :mouse, pixel_at(tab, 90.0, 0.6))
  }

  is_sent = saved_before == 0 and is_heard
  expect saved_cuts(tab) == [(0, 7000), (if is_sent { 270 } else { 90 }, 6000)]
  expect slices(tab) == "2 slices" and tab.is_enabled("Undo") == is_sent
}

test "a double click on bare stone cuts nothing if its first click is dropped for another tab's work" {
  tab = open_sliced(3, [])
  theirs = `{"current":3,"entries":[[3,{"cuts":[{"facing":0,"reach":7000}]}]]}`
  tab.store(:unsent, "chisel-logbook", theirs, is_heard: false)
  double_click_at(tab, :mouse, pixel_at(tab, 90.0, 0.6))
  expect saved_cuts(tab) == [(0, 7000)] and slices(tab) == "1 slice"
}

test "of four quick clicks on bare stone, the third is a new one, and the fourth sends the slice across" {
  tab = open_sliced(3, [])
  at = pixel_at(tab, 90.0, 0.6)
  for degrees in [90, 90, 90, 270] {
    click_at(tab, :mouse, at)
    expect saved_cuts(tab) == [(degrees, 6000)]
    wait(120ms)
  }

  tab.click("Undo")
  expect saved_cuts(tab) == [(90, 6000)]
  tab.click("Undo")
  expect saved_cuts(tab).is_empty() and tab.is_disabled("Undo")
}

test "a second click on the handle that the first one made adds nothing, however far off that is" {
  tab = open_sliced(3, [])
  click_at(tab, :mouse, pixel_at(tab, 90.0, 0.05))
  wait(120ms)
  click_at(tab, :mouse, pixel_at(tab, 90.0, 0.25), slip: 3.0)
  expect saved_cuts(tab) == [(90, 2500)]
}

test "sending a winning slice across is saved, and leaves the win on the shelf" {
  tab = open_sliced(1, [(120.0, 0.56)])
  double_click_at(tab, :mouse, pixel_at(tab, 120.0, 0.56))
  expect saved_cuts(tab) == [(300, 5600)] and score(tab) == "32 of 48 readings fit"
  expect coach(tab)[0] == "Night 2 sees the stone from the side"
  tab.reload()
  expect has_handle(tab, 300.0, 0.56) and shelf_label(tab, 1) == "Carved in 1 slice"
}
