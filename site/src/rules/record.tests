import ./shape { Cut }

// From the sun's direction it's 10,000 wide, which makes it 100,000,000 bright.
fn square() -> Shape {
  shape.carve([0, 90, 180, 270].map(facing => Cut { facing: bearing.wrap(facing), reach: 5000 }))
}

fn face_on(brightness: Int, night: Int = 0) -> Reading {
  Reading { night, view: View { telescope: light.sun, turn: 0 }, brightness, margin: 500 }
}

test "the very edge of a margin fits, and a step beyond it doesn't" {
  expect face_on(100_000_500).judge(square()) == :fits
  expect face_on(100_000_501).judge(square()) == :too_dim
  expect face_on(99_999_500).judge(square()) == :fits
  expect face_on(99_999_499).judge(square()) == :too_bright
}

test "each reading goes in one part of the score, in whatever order the nights are listed" {
  readings = [
    face_on(100_000_000, night: 2),
    face_on(100_000_000),
    face_on(0, night: 1),
    face_on(1),
    face_on(900_000_000),
    face_on(900_000_000),
    face_on(900_000_000, night: 1),
  ]
  expect score(square(), readings, 2) == Score { fitting: 1, too_bright: 2, too_dim: 3, awaited: 1 }
  expect score(square(), readings, 2).seen() == 6
  expect score(square(), [], 1) == Score {}
}

test "a night goes once round, and its readings are noisy" {
  readings = observe(shape.blank(), [Night { telescope: 250, margin: 1_000_000 }], 1)
  expect readings.size == 24
  expect readings[0].view.turn == 0 and readings[23].view.turn == 345
  expect Set.of(readings.map(reading => reading.brightness)).size > 20
}

test "a margin is wider where the brightness changes fast" {
  // The square's width is level at 45°. At 15° it grows by 123 for each degree of smear.
  readings = observe(square(), [Night { telescope: light.sun, margin: 500 }], 1)
  expect readings[3].margin == 500
  expect 2_450_000 < readings[1].margin < 2_490_000
}
