// How bright a stone looks from far away. The model and the hidden asteroid are both lit by this.
import ./bearing { Bearing }
import ./shape { Facet, Shape }

// The sun stays on the left, while the telescope moves from night to night.
pub const sun: Bearing = 270

// The light from one unit of a facet that squarely faces both the sun and the telescope.
pub const squarely = 10_000

// How bright the blank is with the sun behind the telescope.
pub const full = 2 * shape.radius * squarely

// One moment of one night: where the telescope is, and how far the stone has turned clockwise.
pub data View { telescope: Bearing, turn: Bearing }

// A facet that shines toward the telescope, and what it adds to the brightness.
pub data Glint { facet: Facet, light: Int }

// The cosine of each whole angle short of a right angle, in ten-thousandths.
type Cosine = Int where 1 <= it <= squarely
const cosines: List<Cosine> = List.filled_by(90, degrees => cosine_of(degrees))

fn cosine_of(degrees: Int) -> Cosine {
  (F64(degrees).to_radians().cos() * F64(squarely)).round().to_int_clamped(1, squarely)
}

// How far a facet is from squarely facing something, once the stone has turned.
fn slant(facet: Facet, turn: Bearing, target: Bearing) -> Int {
  bearing.gap(bearing.wrap(facet.cut.facing + turn), target)
}

// The rule in other words than the code's, for the claims. A facet that's edge-on faces nothing.
spec fn faces(facet: Facet, turn: Bearing, target: Bearing) -> Bool {
  clockwise = (facet.cut.facing + turn - target).floor_mod(360)
  clockwise < 90 or clockwise > 270
}

spec fn faces_both(facet: Facet, view: View) -> Bool {
  faces(facet, view.turn, sun) and faces(facet, view.turn, view.telescope)
}

// This is the Lommel-Seeliger law, which astronomers use for dark and dusty rock. With the sun
// behind the telescope, it makes a stone as bright as it's wide.
pub fn light_from(facet: Facet, view: View) -> Int {
  claim if faces_both(facet, view) { result > 0 } else { result == 0 }

  (to_sun, to_telescope) = (slant(facet, view.turn, sun), slant(facet, view.turn, view.telescope))
  if to_sun >= 90 or to_telescope >= 90 { return 0 }
  (lit, seen) = (cosines[to_sun], cosines[to_telescope])
  facet.length * (2 * lit * seen / (lit + seen))
}

pub fn brightness(stone: Shape, view: View) -> Int {
  claim result
    == stone.facets.filter(facet => faces_both(facet, view)).sum(facet => light_from(facet, view))

  stone.facets.sum(facet => light_from(facet, view))
}

// The facets that are responsible for the brightness.
pub fn glints(stone: Shape, view: View) -> List<Glint> {
  spec shining = stone.facets.filter(facet => faces_both(facet, view))
  claim identical(result.map(glint => glint.facet), shining)
  claim result.sum(glint => glint.light) == brightness(stone, view)

  var found = List<Glint>()
  for facet in stone.facets {
    light = light_from(facet, view)
    if light > 0 { found.push(Glint { facet, light }) }
  }

  found
}

pub const degrees_between_samples = 5

// The brightness through one whole turn.
pub fn curve(stone: Shape, telescope: Bearing) -> List<Int> {
  claim result.size * degrees_between_samples == 360
  claim every i, sample in result {
    sample == brightness(stone, View { telescope, turn: i * degrees_between_samples })
  }

  List.filled_by(360 / degrees_between_samples, i => {
    brightness(stone, View { telescope, turn: i * degrees_between_samples })
  })
}
