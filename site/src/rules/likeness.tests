import ./shape { Cut, Reach }

fn box(top: Reach, right: Reach, bottom: Reach, left: Reach) -> Shape {
  shape.carve([
    Cut { facing: 0, reach: top },
    Cut { facing: 90, reach: right },
    Cut { facing: 180, reach: bottom },
    Cut { facing: 270, reach: left },
  ])
}

test "the same shape on another axle is the same shape" {
  (centered, off_center) = (box(4000, 4000, 4000, 4000), box(3000, 5500, 5000, 2500))
  expect percent_shared(centered, off_center) == 100
  expect (overlay(centered, off_center)[0] - off_center.facets[0].start).length() < 0.01
}

test "two bricks that cross share a third of what they cover" {
  expect percent_shared(box(3000, 6000, 3000, 6000), box(6000, 3000, 6000, 3000)) == 33
}
