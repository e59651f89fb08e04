// Hints. Each radar echo gives away one flat face of the hidden asteroid.
import ./shape { Cut, Shape }

// Of the faces that haven't echoed yet, this picks the one that the model is furthest from having.
pub fn next_echo(asteroid: Shape, model: Shape, echoes: [Cut]) -> Cut? {
  claim if result is some(echo) { asteroid.cuts().has(echo) and not echoes.has(echo) }
  claim (result is none) == (every face in asteroid.cuts() { echoes.has(face) })

  unheard = asteroid.cuts().filter(face => not echoes.has(face))
  unheard.max_by(face => distance_to_nearest_facet(face, model))
}

fn distance_to_nearest_facet(face: Cut, model: Shape) -> Int {
  var nearest = F64.infinity()
  for facet in model.facets {
    nearest = min(nearest, (facet.cut.foot() - face.foot()).length())
  }

  nearest.to_int_clamped()
}

test "the deepest face echoes first, unless the model has it already" {
  (deep, shallow) = (Cut { facing: 0, reach: 4000 }, Cut { facing: 180, reach: 8000 })
  asteroid = shape.carve([deep, shallow])
  expect next_echo(asteroid, shape.blank(), []) == deep
  expect next_echo(asteroid, shape.carve([deep.nudged(2, 100)]), []) == shallow
  expect next_echo(asteroid, shape.blank(), [deep]) == shallow
  expect next_echo(asteroid, shape.blank(), [deep, shallow]) is none
}
