// The stones that the player has set aside, to compare with the one that's being cut.
import json { Json }
import ./moons
import ./shape { Cut, Shape }

const most_on_a_moon = 3

// Each stone is kept as its cuts, and each moon's are oldest first.
pub type Rivals { by_moon: Map<moons.Number, List<List<Cut>>> = Map() }
  claim every _, stones in @by_moon { stones.size <= most_on_a_moon }
  // None is uncut, and none is there twice, so a stone's cuts are enough to say which it is.
  claim every _, stones in @by_moon {
    every later, cuts in stones { not cuts.is_empty() and not stones[..later].has(cuts) }
  }
  // Only discarding changes or moves a stone that's been kept.
  claim every method except [discard] {
    every moon: moons.Number {
      every i, cuts in (old self).on(moon) { @on(moon).get(i) == cuts }
    }
  }

pub Rivals is Json

pub fn Rivals.new() -> Rivals { Rivals {} }

pub fn Rivals.on(self, moon: moons.Number) -> List<List<Cut>> { @by_moon.get(moon) else [] }

pub fn Rivals.can_keep(self, moon: moons.Number, stone: Shape) -> Bool {
  claim result
    == not (@on(moon).size == 3 or stone.cuts().is_empty() or @on(moon).has(stone.cuts()))

  (kept, cuts) = (@on(moon), stone.cuts())
  kept.size < most_on_a_moon and not cuts.is_empty() and not kept.has(cuts)
}

pub fn Rivals.keep(edit self, moon: moons.Number, stone: Shape) {
  claim if (old self).can_keep(moon, stone) {
    @on(moon) == (old self).on(moon) + [stone.cuts()]
  } else {
    identical(self, old self)
  }

  claim every other: moons.Number { other == moon or @on(other) == (old self).on(other) }

  if @can_keep(moon, stone) { @by_moon[moon] = @on(moon) + [stone.cuts()] }
}

// It's named by its cuts and not by its place, which another tab may have changed.
pub fn Rivals.discard(edit self, moon: moons.Number, unwanted: List<Cut>) {
  claim @on(moon) == (old self).on(moon).filter(cuts => cuts != unwanted)
  claim every other: moons.Number { other == moon or @on(other) == (old self).on(other) }

  @by_moon[moon] = @on(moon).filter(cuts => cuts != unwanted)
}
