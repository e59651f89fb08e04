import ../rules/light { View }
import ../rules/shape { Cut }

type Sidelight = Int where 8 <= it <= 105

test "the advice works on the blank, from every angle that a night can have" (
  sidelight: Sidelight,
  turn: bearing.Bearing,
) {
  view = View { telescope: bearing.wrap(light.sun + sidelight), turn }
  uncut = light.brightness(shape.blank(), view)
  middle = bearing.wrap(light.sun + sidelight / 2 - turn)

  for side in [-1, 1] {
    end = bearing.wrap(middle + side * (180 - sidelight) / 2)
    expect light.brightness(shape.carve([Cut { facing: end, reach: 8000 }]), view) < uncut
  }

  if sidelight >= wide_sidelight {
    expect light.brightness(shape.carve([Cut { facing: middle, reach: 8000 }]), view) > uncut
  }
}
