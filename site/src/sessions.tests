// Plays long sessions on the page and on a plain model of the rules, and compares them after each
// move. That mixes slices, swaps, kept stones, Undo, nights, hints, reloads and moons in orders
// that nobody thought of.
import random
import test_tabs { BrowserTab, css }
import ./helpers {
  aim, bench, choose_moon, coach, kept, kept_stone, legend, misses, open_sliced, slices, warnings,
}
import ./rules/bearing
import ./rules/moons { Moon }
import ./rules/plain
import ./rules/shape { Cut }

with test_tabs

type Move =
  | true_face
  | nick
  | gouge
  | fresh_stone
  | undo
  | redo
  | hint
  | look
  | reload
  | other_moon
  | swap
  | send
  | keep
  | choose
  | use
  | discard

// These neither send slices across nor use kept stones.
const carving_moves: List<Move> = [
  :true_face, :nick, :gouge, :fresh_stone, :undo, :redo, :hint, :look, :reload, :other_moon,
]

// A nick is too slight to spoil a win, and a gouge isn't. Neither takes another slice away.
data Work {
  moon: Moon,
  nick: Cut,
  gouge: Cut,
  cuts: List<Cut> = [],
  nights: Int = 1,
  hints: Int = 0,
  // Each win's slices, and whether a hint came before it.
  wins: List<(Int, Bool)> = [],
  kept: List<List<Cut>> = [],
}

data Session {
  work: Work,
  shelved: Work,
  past: List<List<Cut>> = [],
  future: List<List<Cut>> = [],
  // How many slices the coach should be saying were cut away.
  lost: Int = 0,
  // Whether it should be saying that there's nothing on the other side.
  is_refused: Bool = false,
  // The place of the kept stone that's chosen.
  chosen: Int? = none,
}

fn across(cut: Cut) -> Cut {
  Cut { facing: bearing.wrap(cut.facing - 180), reach: cut.reach }
}

fn Work.can_keep(self) -> Bool {
  @kept.size < 3 and not @cuts.is_empty() and not @kept.any(it => Set.of(it) == Set.of(@cuts))
}

fn Session.hush(edit self) {
  @lost = 0
  @is_refused = false
}

fn Work.marks(self, night: Int) -> Text {
  plain.verdicts(@cuts, @moon.readings.filter(reading => reading.night == night))
}

fn tally(marks: Str, mark: u8) -> Int { marks.bytes.count(it => it == mark) }

fn Work.fits(self, night: Int) -> Bool { tally(@marks(night), '.') == 24 }

fn Work.is_won(self) -> Bool {
  List.filled_by(@moon.nights.size, i => @fits(i)).all(it => it)
}

fn Work.faces(self) -> List<Cut> { @moon.asteroid.cuts() }

fn Work.set_cuts(edit self, cuts: [Cut]) {
  @cuts = cuts
  while @nights < @moon.nights.size and List.filled_by(@nights, i => @fits(i)).all(it => it) {
    @nights += 1
  }

  if @is_won() { @wins.push((cuts.size, @hints > 0)) }
}

fn Session.change_cuts(edit self, cuts: [Cut]) {
  if Set.of(cuts) == Set.of(@work.cuts) { return }
  @past.push(@work.cuts)
  @future.clear()
  @work.set_cuts(cuts)
  @hush()
}

// Drags from a slice's handle, or else from outside the rim.
fn Session.slice(edit self, tab: BrowserTab, blade: Cut, moved: Cut? = none) {
  match moved {
    some(cut) => aim(tab, F64(cut.facing), F64(cut.reach) / 10_000.0)
    none => aim(tab, F64(blade.facing), 1.1)
  }

  tab.pointer_down()
  aim(tab, F64(blade.facing), F64(blade.reach) / 10_000.0)
  others = @work.cuts.filter(cut => cut != moved and cut != blade)
  after = plain.showing(others + [blade])
  lost = others.count(cut => not after.has(cut))
  expect warnings(tab).join("") == match lost {
    0 => ""
    1 => "This also cuts away 1 other slice."
    else => "This also cuts away {lost} other slices."
  }

  tab.pointer_up()
  if Set.of(after) == Set.of(@work.cuts) { return }
  @change_cuts(after)
  @lost = lost
}

fn Session.send(edit self, tab: BrowserTab, sent: Cut) {
  aim(tab, F64(sent.facing), F64(sent.reach) / 10_000.0)
  tab.double_click(bench())
  others = @work.cuts.filter(cut => cut != sent)
  after = plain.showing(others + [across(sent)])
  if others.has(across(sent)) or not after.has(across(sent)) {
    @lost = 0
    @is_refused = true
  } else {
    @change_cuts(after)
    @lost = others.count(cut => not after.has(cut))
  }
}

// Returns the place of the stone that's chosen, after choosing the oldest if none was.
fn Session.take_choice(edit self, tab: BrowserTab) -> Int {
  if @chosen is none { tab.click(kept_stone(1)) }
  @chosen.take() else 0
}

// Keys are used where there are any, since they're pressed even when the button is disabled.
fn Session.play(edit self, tab: BrowserTab, move: Move) {
  match move {
    :true_face => {
      @slice(tab, @work.faces().first_where(face => not @work.cuts.has(face)) else @work.faces()[0])
    }
    :nick => @slice(tab, @work.nick)
    :gouge => @slice(tab, @work.gouge)
    :fresh_stone => if not @work.cuts.is_empty() {
      tab.click("Fresh stone")
      @change_cuts([])
    }
    :undo => {
      tab.press("ctrl+z")
      earlier = @past.pop() else return
      @future.push(@work.cuts)
      @work.set_cuts(earlier)
      @hush()
    }
    :redo => {
      tab.press("ctrl+shift+z")
      later = @future.pop() else return
      @past.push(@work.cuts)
      @work.set_cuts(later)
      @hush()
    }
    :hint => {
      tab.press("r")
      if @work.is_won() or @work.hints == @work.faces().size { return }
      @work.hints += 1
      @hush()
    }
    :look => if @work.nights < @work.moon.nights.size {
      tab.click("Look now")
      @work.nights += 1
      @hush()
    }
    :swap => {
      tab.press("s")
      @change_cuts(@work.cuts.map(across))
    }
    :send => if @work.cuts.first() is some(oldest) { @send(tab, copy oldest) }
    :keep => {
      tab.press("k")
      if @work.can_keep() { @work.kept.push(@work.cuts) }
    }
    :choose => if not @work.kept.is_empty() {
      newest = @work.kept.size - 1
      tab.click(kept_stone(newest + 1))
      @chosen = if @chosen == newest { none } else { newest }
    }
    :use => if not @work.kept.is_empty() {
      place = @take_choice(tab)
      tab.click("Use")
      @change_cuts(copy @work.kept[place])
    }
    :discard => if not @work.kept.is_empty() {
      place = @take_choice(tab)
      tab.click("Discard")
      _ = @work.kept.remove(place)
    }
    :reload => {
      tab.reload()
      self = Session { work: @work, shelved: @shelved }
    }
    :other_moon => {
      tab.click("Moons")
      for work in [@work, @shelved] {
        label = tab.texts(css(".shelf small"))[work.moon.number - 1]
        expect label == match work.wins.min() {
          some((count, false)) => "Carved in {count} slices"
          some((count, true)) => "Carved in {count} slices, with radar"
          none => if work.cuts.is_empty() { "Uncut" } else { "Under way" }
        }
      }

      choose_moon(tab, @shelved.moon.number)
      self = Session { work: @shelved, shelved: @work }
    }
  }
}

fn Session.expect_on(self, tab: BrowserTab) {
  nights = List.filled_by(@work.nights, night => @work.marks(night))
  (marks, awaited) = (nights.join(""), 24 * (@work.moon.nights.size - @work.nights))
  expect tab.texts(css(".count")) == nights.map(night => "{tally(night, '.')} of 24 fit")
  expect misses(tab) == nights.map(night => "▼ {tally(night, 'v')} ▲ {tally(night, '^')}")
  expect legend(tab)
    == "{tally(marks, '.')} fit, {tally(marks, 'v')} too bright, {tally(marks, '^')} too dim, {awaited} to come"
  expect slices(tab) == @work.cuts.size.with_noun("slice", "slices")
  expect tab.is_enabled("Undo") != @past.is_empty() and tab.is_enabled("Redo") != @future.is_empty()
  expect warnings(tab).is_empty() == (@lost == 0 or @work.is_won())

  seen = @work.moon.readings.filter(reading => reading.night < @work.nights)
  expect kept(tab)
    == @work.kept.map(cuts => "{tally(plain.verdicts(cuts, seen), '.')} of {seen.size} fit")
  expect tab.is_enabled("Keep") == @work.can_keep()
  expect tab.is_enabled("Swap sides") != @work.cuts.is_empty()
  expect tab.is_visible("kept stone") == (@chosen is not none)
  if @chosen is some(place) {
    expect tab.attribute(kept_stone(place + 1), "aria-pressed") == "true"
  }

  headline = coach(tab)[0]
  expect (headline == "There's nothing to slice on the other side.")
    == (@is_refused and not @work.is_won())
  if @work.is_won() {
    expect headline == "You've carved {@work.moon.name}!"
  } else if @lost == 1 {
    expect headline == "That cut away 1 other slice. Undo brings it back."
  } else if @lost > 1 {
    expect headline == "That cut away {@lost} other slices. Undo brings them back."
  } else if @work.hints > 0 and not @is_refused {
    expect headline == "Radar has found {@work.hints} of {@work.faces().size} flat faces"
  } else {
    expect not headline.starts_with("You've carved") and not headline.starts_with("Radar")
  }
}

fn flint_and_biscuit() -> Session {
  Session {
    work: Work {
      moon: Moon(3),
      nick: Cut { facing: 147, reach: 9800 },
      gouge: Cut { facing: 10, reach: 6000 },
    },
    shelved: Work {
      moon: Moon(2),
      nick: Cut { facing: 320, reach: 9800 },
      gouge: Cut { facing: 255, reach: 8000 },
    },
  }
}

test "the page agrees with a plain model through a long session" {
  set_time_limit(5m)
  var rng = random.new(each(1, 2)), wins = 0, session = flint_and_biscuit()
  tab = open_sliced(3, [])

  // Each round has enough true faces and Undos that wins come and go.
  for _ in 0..4 {
    var moves = carving_moves + [Move.true_face, :true_face, :true_face, :undo]
    rng.shuffle(edit moves)
    for move in moves {
      session.play(tab, move)
      session.expect_on(tab)
      if session.work.is_won() { wins += 1 }
    }
  }

  expect wins > 0
}

test "the coach counts the slices that any stroke takes, and says so for as long as it should" {
  set_time_limit(5m)
  var rng = random.new(3), losses = Set<Int>(), session = flint_and_biscuit()
  tab = open_sliced(3, [])

  // Every kind of move gets a turn at following a cut that took a slice.
  for move in Move.all {
    loop {
      blade = Cut { facing: bearing.wrap(rng.below(360)), reach: 2500 + 500 * rng.below(16) }
      cuts = session.work.cuts
      session.slice(tab, blade, moved: cuts.get(rng.below(3 * cuts.size + 1)))
      session.expect_on(tab)
      losses.add(session.lost)
      if session.lost > 0 { break }
    }

    session.play(tab, move)
    session.expect_on(tab)
  }

  expect [0, 1, 2].all(count => losses.has(count))
}

test "the page agrees with a plain model through a session of swaps and kept stones" {
  set_time_limit(5m)
  var rng = random.new(4), most_kept = 0, session = flint_and_biscuit()
  tab = open_sliced(3, [])

  // The usual gouge, beside a swapped face, puts a reading within rounding of its margin's edge.
  // The plain stone's floats can't call that.
  session.shelved.gouge = Cut { facing: 255, reach: 7900 }
  for _ in 0..3 {
    var moves = Move.all[..] + [Move.true_face, :true_face, :keep, :keep, :keep, :choose]
    rng.shuffle(edit moves)
    for move in moves {
      session.play(tab, move)
      session.expect_on(tab)
      most_kept = max(most_kept, session.work.kept.size)
    }
  }

  expect most_kept == 3
}

test "a refusal outlasts keeping, comparing and discarding, and so does Redo" {
  set_time_limit(3m)
  var session = flint_and_biscuit()
  (tab, shallow) = (open_sliced(3, []), Cut { facing: 90, reach: 7500 })
  for blade in [Cut { facing: 270, reach: 3000 }, shallow, session.work.gouge] {
    session.slice(tab, blade)
  }

  session.play(tab, :undo)
  session.send(tab, shallow)
  for move in [Move.keep, :choose, :use, :choose, :discard, :redo] {
    expect session.is_refused
    session.play(tab, move)
    session.expect_on(tab)
  }
}
