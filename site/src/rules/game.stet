// One attempt at one moon: the model, and how many nights of the record have come in.
import ./moons { Moon }
import ./radar
import ./record { Score, is_within_margin }
import ./shape { Cut, Shape }

pub type Game {
  pub readonly moon: Moon,
  pub readonly model: Shape,
  pub readonly nights_seen: Int,
  pub readonly echoes: List<Cut>,
}
  claim 1 <= @nights_seen <= @moon.nights.size
  // The player always has a mismatch to work on, unless the whole record is in.
  claim @nights_seen == @moon.nights.size
    or (any reading in @moon.readings {
      reading.night < @nights_seen and not is_within_margin(@model, reading)
    })
  // A hint is never false, and none is counted twice.
  claim every echo in @echoes { @moon.asteroid.cuts().has(echo) }
  claim @echoes.strictly_sorted((a, b) => a.facing < b.facing)
  // No move changes the puzzle, or takes back a night or a hint.
  claim every method {
    identical(@moon, old @moon)
      and @nights_seen >= old @nights_seen
      and every echo in old @echoes { @echoes.has(echo) }
  }

// Each night that has come beyond those that were asked for was earned, by fitting all before it.
spec fn has_no_night_early(game: Game, asked_for: Int) -> Bool {
  game.nights_seen <= asked_for or every reading in game.moon.readings {
    reading.night >= game.nights_seen - 1 or is_within_margin(game.model, reading)
  }
}

pub fn Game.new(
  take moon: Moon,
  cuts: [Cut] = [],
  nights_seen: Int = 1,
  echoes: [Cut] = [],
) -> Game {
  claim identical(result.moon, moon) and identical(result.model, shape.carve(cuts))
  claim result.nights_seen >= min(nights_seen, moon.nights.size)
  claim has_no_night_early(result, nights_seen)
  claim every face in moon.asteroid.cuts() { result.echoes.has(face) == echoes.has(face) }

  model = shape.carve(cuts)
  true_echoes = moon.asteroid.cuts().filter(face => echoes.has(face))
  Game { nights_seen: nights_due(moon, model, nights_seen), moon, model, echoes: true_echoes }
}

// Once the model fits all the readings so far, the next night comes by itself.
fn nights_due(moon: Moon, model: Shape, at_least: Int) -> Int {
  var due = moon.nights.size
  for reading in moon.readings {
    if reading.judge(model) != :fits { due = min(due, reading.night + 1) }
  }

  max(due, min(at_least, moon.nights.size))
}

// Replaces the model with the blank less these cuts.
pub fn Game.recut(edit self, cuts: [Cut]) {
  claim identical(@model, shape.carve(cuts)) and @echoes == old @echoes
  claim has_no_night_early(self, old @nights_seen)

  @model = shape.carve(cuts)
  @nights_seen = nights_due(@moon, @model, @nights_seen)
}

// Brings in the next night, without waiting for the model to fit.
pub fn Game.wait_a_night(edit self) {
  claim @nights_seen == min(old @nights_seen + 1, @moon.nights.size)
  claim identical(self, Game { ..old self, nights_seen: @nights_seen })

  @nights_seen = min(@nights_seen + 1, @moon.nights.size)
}

pub fn Game.next_echo(self) -> Cut? {
  claim if result is some(echo) { @moon.asteroid.cuts().has(echo) and not @echoes.has(echo) }
  claim (result is none) == (every face in @moon.asteroid.cuts() { @echoes.has(face) })

  radar.next_echo(@moon.asteroid, @model, @echoes)
}

// The echoes stay in the asteroid's order, as they are in a game that's resumed.
pub fn Game.ping(edit self) {
  // It adds one face that hadn't echoed, if there is one, and does nothing else.
  claim every face: Cut {
    @echoes.has(face) == ((old @echoes).has(face) or (old self).next_echo() == face)
  }

  claim identical(self, Game { ..old self, echoes: @echoes })

  echo = @next_echo() else return
  @echoes = @moon.asteroid.cuts().filter(face => face == echo or @echoes.has(face))
}

pub fn Game.score(self) -> Score { @score_of(@model) }

// The score of any stone, such as a kept one. The nights to come have no part in how many fit.
pub fn Game.score_of(self, stone: Shape) -> Score {
  spec seen = @moon.readings[..@nights_seen * record.readings_a_night]
  claim result.seen() == seen.size and result.awaited == @moon.readings.size - seen.size
  claim result.fitting == seen.count(reading => is_within_margin(stone, reading))
  claim result.too_bright == seen.count(reading => reading.judge(stone) == :too_bright)
  claim result.too_dim == seen.count(reading => reading.judge(stone) == :too_dim)

  proof record.later_nights_only_wait(stone, @moon.readings, @nights_seen, seen.size)
  record.score(stone, @moon.readings, @nights_seen)
}

// Only the readings decide. The hidden asteroid's shape has no say.
pub fn Game.is_won(self) -> Bool {
  claim result == (every reading in @moon.readings { is_within_margin(@model, reading) })

  @score().fitting == @moon.readings.size
}

pub proof fn every_moon_can_be_won(moon: Moon) {
  claim Game(moon, cuts: moon.asteroid.cuts()).is_won()

  // Those cuts make the asteroid itself, which fits its own record.
  shape.own_cuts_make_the_same_stone(moon.asteroid)
}

pub proof fn cutting_along_every_hint_wins(game: Game) {
  claim if game.next_echo() is none { Game(game.moon, cuts: game.echoes).is_won() }

  if game.next_echo() is none {
    same_members_sorted(game.echoes, game.moon.asteroid.cuts(), (a, b) => a.facing < b.facing)
    every_moon_can_be_won(game.moon)
  }
}

// A stone was the model when it was kept, and a game's nights only grow. So using it brings no
// night, and its count is the score that it then gets.
pub proof fn a_kept_stone_scores_its_count(when_kept: Game, now: Game) {
  require identical(now.moon, when_kept.moon) and now.nights_seen >= when_kept.nights_seen

  spec used = after_cutting(now, when_kept.model.cuts())
  claim identical(used.model, when_kept.model) and used.nights_seen == now.nights_seen
  claim used.score().fitting == now.score_of(when_kept.model).fitting
}

// A claim can't call `recut` itself, since that edits its game.
fn after_cutting(game: Game, cuts: [Cut]) -> Game {
  var after = game
  after.recut(cuts)
  after
}

// These are all that a logbook has to keep.
pub proof fn cuts_nights_and_echoes_make_the_same_game(game: Game) {
  spec again =
    Game(game.moon, cuts: game.model.cuts(), nights_seen: game.nights_seen, echoes: game.echoes)
  claim identical(again, game)

  same_members_sorted(again.echoes, game.echoes, (a, b) => a.facing < b.facing)
}
