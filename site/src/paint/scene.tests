import test_tabs { BoundingBox }
import ../layout/screens { least_stage_height, least_stage_width }
import ../rules/bearing { Bearing }
import ../rules/moons { Moon }

fn box_round(middle: Point, width: F64, height: F64) -> BoundingBox {
  BoundingBox { x: middle.x - width / 2.0, y: middle.y - height / 2.0, width, height }
}

// This is a little more than the words take in DejaVu Sans, which is wider than most systems'
// fonts.
fn label_box(text: Str, middle: Point) -> BoundingBox {
  box_round(middle, 6.0 * F64(text.size) + 4.0, 13.0)
}

// What spoils a telescope's label, if anything does.
fn obstacle(stage: Stage, first_telescope: Bearing, telescope: Bearing) -> Str? {
  label = label_box("Night 3", sky.night_label(stage, telescope))
  if label.x < 0.0 or label.x + label.width > stage.size.x { return "a side of the stage" }
  if label.y < 0.0 or label.y + label.height > stage.size.y { return "the top or the bottom" }

  (asteroid, model) = eyepiece.pair(stage)
  for (name, it) in [("Asteroid", asteroid), ("Model", model)] {
    if label.overlaps(box_round(it.center, 2.0 * it.radius, 2.0 * it.radius)) {
      return "an eyepiece"
    }

    if label.overlaps(label_box(name, it.caption())) { return "an eyepiece's name" }
  }

  sun = label_box("Sun", sky.sun_label(stage, first_telescope) + Point { x: 11.0, y: 0.0 })
  if label.overlaps(sun) { "the sun's name" } else { none }
}

// From a length up to a very large screen's, in steps of 1%.
fn lengths_from(least: F64) -> List<F64> {
  List.filled_by(240, i => (least * 1.01.powi(i)).round())
}

test "every moon's telescopes have whole labels, clear of all else, on a stage of any size" {
  set_time_limit(3m)
  var telescopes = Set<(Bearing, Bearing)>(), obstacles = Map<Text, Text>()
  for number in 1..=moons.last_number {
    nights = Moon(number).nights
    for night in nights { telescopes.add((nights[0].telescope, night.telescope)) }
  }

  // The stage is smallest on a phone of 320 by 568 that's on its side.
  for width in lengths_from(least_stage_width) {
    for height in lengths_from(least_stage_height) {
      stage = Stage { size: Point { x: width, y: height }, turn: 0.0 }
      for (first, telescope) in telescopes {
        found = obstacle(stage, first, telescope) else continue
        obstacles[found] = "{telescope}° on {width} by {height}"
      }
    }
  }

  expect obstacles == Map()
}
