// How a winning model compares with the hidden asteroid. This is for interest, and wins nothing.
//
// Brightness says nothing about where the axle is, so the two are compared center on center.
import ./bearing { Point }
import ./shape { Shape }

// The asteroid's outline, moved so that its center is on the model's.
pub fn overlay(asteroid: Shape, model: Shape) -> List<Point> {
  shift = center_of(model) - center_of(asteroid)
  asteroid.facets.map(facet => facet.start + shift)
}

// The area that they share, in hundredths of the area that they cover between them.
pub fn percent_shared(a: Shape, b: Shape) -> Int {
  (center_a, center_b) = (center_of(a), center_of(b))
  var shared = 0.0, covered = 0.0
  for degrees in 0..360 {
    heading = bearing.toward(F64(degrees))
    (in_a, in_b) = (distance_out(a, center_a, heading), distance_out(b, center_b, heading))

    // A thin wedge's area goes as the square of its length.
    shared += min(in_a, in_b).powi(2)
    covered += max(in_a, in_b).powi(2)
  }

  (100.0 * shared / covered).round().to_int_clamped(0, 100)
}

// The center of mass, from the triangles that the facets make with the axle.
fn center_of(stone: Shape) -> Point {
  var moment = Point.zero(), weight = 0.0
  for facet in stone.facets {
    area = facet.start.cross(facet.end) / 2.0
    moment = moment + (facet.start + facet.end) / 3.0 * area
    weight += area
  }

  moment / weight
}

fn distance_out(stone: Shape, from: Point, heading: Point) -> F64 {
  var nearest = F64.infinity()
  for facet in stone.facets {
    outward = bearing.toward(F64(facet.cut.facing))
    if heading.dot(outward) > 0.0 {
      nearest = min(nearest, (facet.start - from).dot(outward) / heading.dot(outward))
    }
  }

  nearest
}
