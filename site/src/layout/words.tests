// That no words are hidden or cut off: the coach's, the nights' headings and the canvases' labels.
import test_tabs { BoundingBox, BrowserTab, css }
import ../helpers {
  aim, bench, coach, drag_the_middle_in, has_whole_360_label, open_sliced, point_at_reading,
  press_all, settle, slice, slice_all,
}
import ../rules/moons { Moon }
import ../rules/record { Verdict }
import ../rules/shape
import ../samples { takes_two, three_in_a_row, took_two, two_faces }
import ./screens { Edge, expect_whole_headings, is_within, sweeps }

with test_tabs

// Whether every line, and any button, is inside the coach's panel with a little room to spare.
fn is_whole(tab: BrowserTab) -> Bool {
  panel = tab.bounding_box(css(".coach"))
  parts = tab.bounding_boxes(css(".coach :is(h3, p, button)"))
  parts.all(it => it.y >= panel.y + 4.0 and it.y + it.height <= panel.y + panel.height - 4.0)
    and not tab.overflows_horizontally(css(".coach"))
}

test "on the smallest phone, the coach's first words are whole" {
  tab = open_sliced(8, [])
  tab.click("Look now")
  tab.click("Look now")
  tab.hover(css("h1"))
  tab.resize(320, 568)
  expect coach(tab)[2].ends_with("and let go.") and is_whole(tab)
}

fn expect_whole(tab: BrowserTab, phrase: Str, stage: BoundingBox) {
  expect tab.has_text(css(".coach"), phrase) and is_whole(tab)
  expect tab.bounding_box(bench()) == stage
}

// Goes through all that the coach can say, on the moon that has the longest name.
fn expect_every_speech_whole(width: Int, height: Int) {
  (tab, moon) = (open_sliced(4, []), Moon(4))
  tab.resize(width, height)
  stage = tab.bounding_box(bench())
  expect_whole(tab, "Cut the stone", stage)
  slice_all(tab, three_in_a_row)
  expect_whole(tab, "Keep going", stage)

  for (key, times, phrase) in [
    ("shift+up", 2, "Press Down"),
    ("n", 2, "Press Enter to slice"),
    ("shift+up", 3, "Press Enter to remove"),
    ("shift+down", 7, takes_two),
    ("escape", 1, "Keep going"),
  ] {
    press_all(tab, [(key, times)])
    expect_whole(tab, phrase, stage)
  }

  aim(tab, 270.0, 1.1)
  tab.pointer_down()
  expect_whole(tab, "Drag inward", stage)
  tab.pointer_up()
  drag_the_middle_in(tab)
  expect_whole(tab, takes_two, stage)
  tab.pointer_up()
  expect_whole(tab, took_two, stage)

  // A real click would scroll the page to the button.
  for _ in 0..2 { tab.fire_event("Look now", "click") }
  expect_whole(tab, "from the side", stage)
  tab.press("r")
  expect_whole(tab, "Radar has found", stage)
  press_all(tab, [("n", 1), ("delete", 1)])
  for face in moon.asteroid.cuts() { slice(tab, F64(face.facing), 0.6) }
  expect_whole(tab, "You've carved Masquerade!", stage)

  press_all(tab, [("ctrl+z", 3)])
  for (verdict, phrase) in [(Verdict.too_bright, "Try slicing"), (:too_dim, "Try a flat face")] {
    reading = moon.readings_on(2).last_where(it => it.judge(shape.blank()) == verdict)
      else panic("no reading has that verdict")
    point_at_reading(tab, moon, 3, F64(reading.view.turn))
    scrolled_stage = BoundingBox { ..stage, y: tab.bounding_box(bench()).y }
    expect_whole(tab, phrase, scrolled_stage)
    tab.press("escape")
    expect_whole(tab, "Radar has found", scrolled_stage)
  }
}

test "on an upright screen, all that the coach says is whole, and never moves the stone" {
  set_time_limit(5m)
  (width, height) = each(
    (320, 568),
    (Edge.tallest_coach.above(), 667),
    (Edge.phone_begins.above(), 667),
    (Edge.phone_ends.above(), 800),
  )
  expect_every_speech_whole(width, height)
}

test "on a wide screen, all that the coach says is whole, and never moves the stone" {
  set_time_limit(5m)
  (width, height) = each(
    (568, 320),
    (569, 568),
    (662, 600),
    (Edge.tallest_coach_wide.above(), 360),
    (Edge.small_words.above(), 568),
  )
  expect_every_speech_whole(width, height)
}

test "the coach's longest notes are whole at every width, with a close call and without" {
  set_time_limit(5m)
  (least_width, height) = each(sweeps)
  (number, degrees, is_close_call) = each((3, 15.0, false), (392, 300.0, true))
  (tab, moon) = (open_sliced(number, []), Moon(number))
  tab.click("Look now")
  tab.click("Look now")

  // The styles change at whole rems, so the panel is at its tightest a pixel past one.
  for width in least_width..=Edge.small_words.above() + 16 by 16 {
    tab.resize(width, height)
    point_at_reading(tab, moon, 3, degrees)
    notes = coach(tab)
    expect notes[1].contains("just outside") == is_close_call
    expect notes[2].ends_with("at its end. Click to hold this view.") and is_whole(tab)
  }
}

test "a night's heading keeps to one line at any width, and leaves the graph its room" {
  set_time_limit(2m)
  tab = open_sliced(3, [])
  for _ in 0..2 { tab.click("Look now") }
  for (width, height) in [(1280, 800), (700, 600), (568, 320), (320, 568)] {
    tab.resize(width, height)
    settle()
    expect tab.bounding_boxes(css(".night header")).all(heading => heading.height < 30.0)
    expect not tab.overflows_horizontally(css(".night header"))
  }
}

test "on a phone, Flint's three graphs have whole headings and whole 360° labels" {
  set_time_limit(2m)
  tab = open_sliced(3, two_faces)
  for _ in 0..2 { tab.click("Look now") }
  tab.resize(390, 700)
  expect tab.bounding_boxes(css("canvas, .coach")).all(box => is_within(box, 390, 700))
  for (width, height) in [(390, 700), (320, 568)] {
    tab.resize(width, height)
    settle()
    expect_whole_headings(tab)
    expect tab.texts(css(".night header")) == [
      "Night 1 10° from the sun 22 of 24 fit ▼ 2 ▲ 0",
      "Night 2 60° from the sun 21 of 24 fit ▼ 3 ▲ 0",
      "Night 3 100° from the sun 19 of 24 fit ▼ 2 ▲ 3",
    ]
    for night in 1..=3 { expect has_whole_360_label(tab, Moon(3), night) }
  }
}

test "the longest heading is whole, on an upright screen, in a small window and on a phone's side" {
  set_time_limit(3m)
  tab = open_sliced(8, [], nights: 3)

  // Its angle has three digits. Its counts add up to 24, so no more than two have two digits.
  expect tab.texts(css(".night header"))[2]
    == "Night 3 seen 105° from the sun's direction 11 of 24 fit ▼ 10 ▲ 3"
  for (least_width, most_width, height) in [(320, 600, 900), (736, 1200, 600), (592, 960, 360)] {
    for width in least_width..=most_width by 8 {
      tab.resize(width, height)
      expect_whole_headings(tab)
    }
  }
}

test "on the smallest phone, the eyepieces don't cover the 3 of Night 3" {
  tab = open_sliced(8, [])
  tab.click("Look now")
  tab.click("Look now")
  tab.resize(320, 568)
  settle()

  // The stage is 300 by 216, and the digit is in this patch of it.
  patch = List.filled_by(48, i => tab.color_at(bench(), F64(215 + i % 6), F64(18 + i / 6)))
  expect patch.count(pixel => pixel.b > 150) >= 5
}
