// What's kept between visits: the work on each moon, and the best win there.
import json { Json }
import ./game { Game, cuts_nights_and_echoes_make_the_same_game }
import ./moons { Moon }
import ./record { is_within_margin }
import ./shape { Cut }

pub data Entry {
  cuts: List<Cut> = [],
  nights_seen: Int = 1,
  echoes: List<Cut> = [],
  // The win that took the fewest slices. Between equals, it's the one that needed no radar.
  best: List<Cut>? = none,
  best_had_radar: Bool? = none,
}

// Whether a hint came before the best win. The first version didn't save that, so in its entries
// any hint counts.
pub fn Entry.had_radar(self) -> Bool { @best_had_radar else (not @echoes.is_empty()) }

fn Entry.beats(self, slices: Int, had_radar: Bool) -> Bool {
  best = @best else return false
  best.size < slices or (best.size == slices and had_radar and not @had_radar())
}

pub data Logbook { current: moons.Number = 1, entries: Map<moons.Number, Entry> = Map() }
pub Logbook is Json

pub fn Logbook.entry(self, number: moons.Number) -> Entry {
  claim if @entries.get(number) is some(saved) {
    result == saved
  } else {
    result.cuts.is_empty()
      and result.nights_seen == 1
      and result.echoes.is_empty()
      and result.best is none
  }

  @entries.get(number) else Entry {}
}

pub fn Logbook.resume(self, number: moons.Number) -> Game {
  claim identical(result.moon, Moon(number))
  claim identical(result.model, shape.carve(@entry(number).cuts))

  entry = @entry(number)
  Game(Moon(number), cuts: entry.cuts, nights_seen: entry.nights_seen, echoes: entry.echoes)
}

// Carved again from these cuts, the stone fits every one of the moon's readings.
spec fn wins(cuts: [Cut], moon: Moon) -> Bool {
  every reading in moon.readings { is_within_margin(shape.carve(cuts), reading) }
}

// A claim can't call `write` itself, since that edits its logbook.
fn written(book: Logbook, game: Game) -> Logbook {
  var after = book
  after.write(game)
  after
}

// Writes a move that led from one game to another. It's refused if the logbook has gone on from
// `before`, as it has when another tab got there first. Either way, that moon is now the current
// one.
pub fn Logbook.write_move(edit self, before: Game, after: Game) -> Bool {
  spec number = after.moon.number
  claim result == ((old self).resume(number) == before) and @current == number
  claim if @resume(number) returns resumed {
    not result or not identical(after.moon, Moon(number)) or identical(resumed, after)
  }

  // So all that `write` claims of the best holds of a move too.
  claim if written(old self, after) returns expected {
    not result or @entry(number) == expected.entry(number)
  }

  // No work is replaced but the game that the player was looking at.
  claim every moon: moons.Number {
    @entries.get(moon) == (old @entries).get(moon)
      or (moon == number and (old self).resume(moon) == before)
  }

  @current = after.moon.number
  if @resume(@current) != before { return false }
  @write(after)
  true
}

fn Logbook.write(edit self, game: Game) {
  spec number = game.moon.number

  // The next visit takes up this game, just as it is.
  claim @current == number and @entry(number).cuts == game.model.cuts()
  claim if identical(game.moon, Moon(number)) { identical(@resume(number), game) }

  // A win becomes the best, unless the best has fewer slices, or as few and it alone was unaided.
  spec slices = game.model.cuts().size
  spec was = (old self).entry(number)
  spec is_beaten = was.best is some(before)
    and (before.size < slices
      or (before.size == slices and not was.had_radar() and game.echoes.size > 0))
  claim if game.is_won() and not is_beaten {
    @entry(number).best == game.model.cuts()
      and @entry(number).had_radar() == (game.echoes.size > 0)
  } else {
    @entry(number).best == was.best and @entry(number).had_radar() == was.had_radar()
  }

  // A new best is never a stone that doesn't fit.
  claim if @entry(number).best is some(after) { wins(after, game.moon) or was.best == after }

  // The work on every other moon is left alone.
  claim every other: moons.Number {
    other == number or @entries.get(other) == (old @entries).get(other)
  }

  proof shape.own_cuts_make_the_same_stone(game.model)
  proof cuts_nights_and_echoes_make_the_same_game(game)
  cuts = game.model.cuts()
  (saved, has_radar) = (@entry(game.moon.number), not game.echoes.is_empty())
  is_best = game.is_won() and not saved.beats(cuts.size, has_radar)
  @entries[game.moon.number] = Entry {
    cuts,
    nights_seen: game.nights_seen,
    echoes: game.echoes,
    best: if is_best { cuts } else { saved.best },
    best_had_radar: if is_best { has_radar } else { saved.had_radar() },
  }

  @current = game.moon.number
}

// What a player counts on, whichever way the best is chosen.
pub proof fn writing_never_harms_the_best(book: Logbook, game: Game) {
  spec was = book.entry(game.moon.number)
  spec now = written(book, game).entry(game.moon.number)

  // The best changes only to the stone that has just won, and no win has fewer slices than it.
  claim now.best == was.best or (game.is_won() and now.best == game.model.cuts())
  claim if game.is_won() {
    now.best is some(after) and after.size <= game.model.cuts().size
  }

  // A win is never forgotten.
  claim if was.best is some(before) { now.best is some(after) and after.size <= before.size }

  // No later hint spoils an unaided win, unless it leads to one with fewer slices.
  claim if was.best is some(before) and now.best is some(after) and after.size == before.size {
    was.had_radar() or not now.had_radar()
  }
}

// The handmade moons, the strays as far as the last that was visited, and one more.
pub fn Logbook.listed(self) -> List<moons.Number> {
  claim every i, number in result { number == i + 1 }
  claim result.size > moons.handmade_count
  claim every visited, _ in @entries { result.size >= min(visited + 1, moons.last_number) }

  furthest = max(@entries.keys().max() else 1, moons.handmade_count)
  List.filled_by(furthest + 1, i => i + 1).filter_map(number => moons.Number.of(number))
}
