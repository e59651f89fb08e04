// What's kept between visits: the work on each moon, and the best win there.
import json { Json }
import ./game { Game }
import ./moons { Moon }
import ./shape { Cut }

pub data Entry {
  cuts: List<Cut> = [],
  nights_seen: Int = 1,
  echoes: List<Cut> = [],
  // The win that took the fewest slices.
  best: List<Cut>? = none,
}

pub data Logbook { current: moons.Number = 1, entries: Map<moons.Number, Entry> = Map() }
pub Logbook is Json

pub fn Logbook.entry(self, number: moons.Number) -> Entry { @entries.get(number) else Entry {} }

pub fn Logbook.resume(self, number: moons.Number) -> Game {
  entry = @entry(number)
  Game(Moon(number), cuts: entry.cuts, nights_seen: entry.nights_seen, echoes: entry.echoes)
}

pub fn Logbook.write(edit self, game: Game) {
  spec number = game.moon.number

  claim @entry(number).cuts == game.model.cuts()
  claim if game.is_won() {
    @entry(number).best is some(after) and after.size <= game.model.cuts().size
  }

  // A win is never forgotten, and nor is the work on another moon.
  claim if (old self).entry(number).best is some(before) {
    @entry(number).best is some(after) and after.size <= before.size
  }

  claim every other, entry in old @entries { other == number or @entries.get(other) == entry }

  cuts = game.model.cuts()
  var best = @entry(game.moon.number).best
  if game.is_won() and not (best is some(fewest) and fewest.size < cuts.size) { best = cuts }
  @entries[game.moon.number] = Entry {
    cuts,
    nights_seen: game.nights_seen,
    echoes: game.echoes,
    best,
  }

  @current = game.moon.number
}

// The handmade moons, the strays as far as the last that was visited, and one more.
pub fn Logbook.listed(self) -> List<moons.Number> {
  furthest = max(@entries.keys().max() else 1, moons.handmade_count)
  List.filled_by(furthest + 1, i => i + 1).filter_map(number => moons.Number.of(number))
}
