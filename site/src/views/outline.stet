// A small picture of a stone. Whoever shows it gives it a size and colors.
import ../rules/shape { Shape }

pub view Outline(stone: Shape) {
  <svg viewBox="-105 -105 210 210" aria-hidden="true"><polygon points={corners(stone)}/></svg>
}

// The blank's radius comes out as 100.
fn corners(stone: Shape) -> Text {
  points = stone.facets.map(facet => facet.start * (100.0 / F64(shape.radius)))
  points.map(point => "{point.x.to_fixed(1)},{point.y.to_fixed(1)}").join(" ")
}
