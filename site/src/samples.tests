// The stones and the words that several files of page tests use.
import ./rules/bearing
import ./rules/shape { Cut }

// A slice, as page tests give it and read it back: its direction in degrees clockwise from the top
// of the unturned stone, and its distance from the axle as a share of the radius.
pub type Place = (F64, F64)

pub fn place_of(cut: Cut) -> Place { (F64(cut.facing), F64(cut.reach) / 10_000.0) }

// The same slices, for the rules or for the plain stone.
pub fn cuts_at(places: [Place]) -> List<Cut> {
  places.map(((degrees, radii)) => Cut {
    facing: bearing.wrap(degrees.round().to_int_clamped()),
    reach: (radii * 10_000.0).round().to_int_clamped(shape.core, shape.radius),
  })
}

// Four of Old Tooth's faces. A deep slice at 50° cuts away the first.
pub const four_faces: List<Place> = [(30.0, 0.72), (95.0, 0.52), (170.0, 0.78), (235.0, 0.56)]

// That leaves this, whose curve on night 1 is in range at 45°, and beyond it at 130° and 310°.
pub const gouged_tooth: List<Place> = [(50.0, 0.4)] + four_faces[1..]

// Two of Flint's faces. The third is at 200°.
pub const two_faces: List<Place> = [(75.0, 0.48), (310.0, 0.52)]

// On Biscuit, the second of these belongs across the stone.
pub const one_astray: List<Place> = [(40.0, 0.64), (345.0, 0.54)]

// A slice at 90° 0.3 cuts away all of these.
pub const three_in_a_row: List<Place> = [(60.0, 0.8), (90.0, 0.75), (120.0, 0.8)]

// The fourth slice leaves nothing across from those three, and cuts them away if it's sent there.
pub const lopsided: List<Place> = three_in_a_row + [(270.0, 0.3)]

// The legend for Pip, before any slice and once it's won.
pub const pip_uncut = "18 fit, 6 too bright, 0 too dim, 24 to come"
pub const pip_solved = "48 fit, 0 too bright, 0 too dim, 0 to come"

// The coach's warnings during a stroke, and its messages after a move.
pub const takes_one = "This also cuts away 1 other slice."
pub const takes_two = "This also cuts away 2 other slices."
pub const took_one = "That cut away 1 other slice. Undo brings it back."
pub const took_two = "That cut away 2 other slices. Undo brings them back."
pub const took_three = "That cut away 3 other slices. Undo brings them back."
pub const nothing_there = "There's nothing to slice on the other side."
