// Plays long sessions on the page and on a plain model of the rules, and compares them after each
// move. That mixes slices, Undo, nights, hints, reloads and moons in orders that nobody thought of.
import random
import test_tabs { BrowserTab, css }
import ./helpers { aim, choose_moon, coach, legend, open_still, slices, warnings }
import ./rules/moons { Moon }
import ./rules/plain
import ./rules/shape { Cut }
import ./rules/bearing

with test_tabs

type Move = true_face | nick | gouge | fresh_stone | undo | redo | hint | look | reload | other_moon

// A nick is too slight to spoil a win, and a gouge isn't. Neither takes another slice away.
data Work {
  moon: Moon,
  nick: Cut,
  gouge: Cut,
  cuts: List<Cut> = [],
  nights: Int = 1,
  hints: Int = 0,
  // Each win's slices, and whether a hint came before it.
  wins: List<(Int, Bool)> = [],
}

data Session {
  work: Work,
  shelved: Work,
  past: List<List<Cut>> = [],
  future: List<List<Cut>> = [],
  // How many slices the coach should be saying were cut away.
  lost: Int = 0,
}

fn Work.marks(self, night: Int) -> Text {
  plain.verdicts(@cuts, @moon.readings.filter(reading => reading.night == night))
}

fn tally(marks: Str, mark: u8) -> Int { marks.bytes.count(it => it == mark) }

fn Work.fits(self, night: Int) -> Bool { tally(@marks(night), '.') == 24 }

fn Work.is_won(self) -> Bool {
  List.filled_by(@moon.nights.size, i => @fits(i)).all(it => it)
}

fn Work.faces(self) -> List<Cut> { @moon.asteroid.cuts() }

fn Work.set_cuts(edit self, cuts: [Cut]) {
  @cuts = cuts
  while @nights < @moon.nights.size and List.filled_by(@nights, i => @fits(i)).all(it => it) {
    @nights += 1
  }

  if @is_won() { @wins.push((cuts.size, @hints > 0)) }
}

fn Session.change_cuts(edit self, cuts: [Cut]) {
  @past.push(@work.cuts)
  @future.clear()
  @work.set_cuts(cuts)
  @lost = 0
}

// Drags from a slice's handle, or else from outside the rim.
fn Session.slice(edit self, tab: BrowserTab, blade: Cut, moved: Cut? = none) {
  match moved {
    some(cut) => aim(tab, F64(cut.facing), F64(cut.reach) / 10_000.0)
    none => aim(tab, F64(blade.facing), 1.1)
  }

  tab.pointer_down()
  aim(tab, F64(blade.facing), F64(blade.reach) / 10_000.0)
  others = @work.cuts.filter(cut => cut != moved and cut != blade)
  after = plain.showing(others + [blade])
  lost = others.count(cut => not after.has(cut))
  expect warnings(tab).join("") == match lost {
    0 => ""
    1 => "This also cuts away 1 other slice."
    else => "This also cuts away {lost} other slices."
  }

  tab.pointer_up()
  if Set.of(after) == Set.of(@work.cuts) { return }
  @change_cuts(after)
  @lost = lost
}

// Keys are used where there are any, since they're pressed even when the button is disabled.
fn Session.play(edit self, tab: BrowserTab, move: Move) {
  match move {
    :true_face => {
      @slice(tab, @work.faces().first_where(face => not @work.cuts.has(face)) else @work.faces()[0])
    }
    :nick => @slice(tab, @work.nick)
    :gouge => @slice(tab, @work.gouge)
    :fresh_stone => if not @work.cuts.is_empty() {
      tab.click("Fresh stone")
      @change_cuts([])
    }
    :undo => {
      tab.press("ctrl+z")
      earlier = @past.pop() else return
      @future.push(@work.cuts)
      @work.set_cuts(earlier)
      @lost = 0
    }
    :redo => {
      tab.press("ctrl+shift+z")
      later = @future.pop() else return
      @past.push(@work.cuts)
      @work.set_cuts(later)
    }
    :hint => {
      tab.press("r")
      if @work.is_won() or @work.hints == @work.faces().size { return }
      @work.hints += 1
      @lost = 0
    }
    :look => if @work.nights < @work.moon.nights.size {
      tab.click("Look now")
      @work.nights += 1
      @lost = 0
    }
    :reload => {
      tab.reload()
      self = Session { work: @work, shelved: @shelved }
    }
    :other_moon => {
      tab.click("Moons")
      for work in [@work, @shelved] {
        label = tab.texts(css(".shelf small"))[work.moon.number - 1]
        expect label == match work.wins.min() {
          some((count, false)) => "Carved in {count} slices"
          some((count, true)) => "Carved in {count} slices, with radar"
          none => if work.cuts.is_empty() { "Uncut" } else { "Under way" }
        }
      }

      choose_moon(tab, @shelved.moon.number)
      self = Session { work: @shelved, shelved: @work }
    }
  }
}

fn Session.expect_on(self, tab: BrowserTab) {
  nights = List.filled_by(@work.nights, night => @work.marks(night))
  (marks, awaited) = (nights.join(""), 24 * (@work.moon.nights.size - @work.nights))
  expect tab.texts(css(".count")) == nights.map(night => "{tally(night, '.')} of 24 fit")
  expect legend(tab)
    == "{tally(marks, '.')} fit, {tally(marks, 'v')} too bright, {tally(marks, '^')} too dim, {awaited} to come"
  expect slices(tab) == @work.cuts.size.with_noun("slice", "slices")
  expect tab.is_enabled("Undo") != @past.is_empty() and tab.is_enabled("Redo") != @future.is_empty()
  expect warnings(tab).is_empty() == (@lost == 0 or @work.is_won())

  headline = coach(tab)[0]
  if @work.is_won() {
    expect headline == "You've carved {@work.moon.name}!"
  } else if @lost == 1 {
    expect headline == "That cut away 1 other slice. Undo brings it back."
  } else if @lost > 1 {
    expect headline == "That cut away {@lost} other slices. Undo brings them back."
  } else if @work.hints > 0 {
    expect headline == "Radar has found {@work.hints} of {@work.faces().size} flat faces"
  } else {
    expect not headline.starts_with("You've carved") and not headline.starts_with("Radar")
  }
}

fn flint_and_biscuit() -> Session {
  Session {
    work: Work {
      moon: Moon(3),
      nick: Cut { facing: 147, reach: 9800 },
      gouge: Cut { facing: 10, reach: 6000 },
    },
    shelved: Work {
      moon: Moon(2),
      nick: Cut { facing: 320, reach: 9800 },
      gouge: Cut { facing: 255, reach: 8000 },
    },
  }
}

test "the page agrees with a plain model through a long session" {
  set_time_limit(5m)
  var rng = random.new(each(1, 2)), wins = 0, session = flint_and_biscuit()
  tab = open_still(logbook: `{"current": 3}`)

  // Each round has every move, and enough true faces and Undos that wins come and go.
  for _ in 0..4 {
    var moves = Move.all[..] + [Move.true_face, :true_face, :true_face, :undo]
    rng.shuffle(edit moves)
    for move in moves {
      session.play(tab, move)
      session.expect_on(tab)
      if session.work.is_won() { wins += 1 }
    }
  }

  expect wins > 0
}

test "the coach counts the slices that any stroke takes, and says so for as long as it should" {
  set_time_limit(5m)
  var rng = random.new(3), losses = Set<Int>(), session = flint_and_biscuit()
  tab = open_still(logbook: `{"current": 3}`)

  // Every kind of move gets a turn at following a cut that took a slice.
  for move in Move.all {
    loop {
      blade = Cut { facing: bearing.wrap(rng.below(360)), reach: 2500 + 500 * rng.below(16) }
      cuts = session.work.cuts
      session.slice(tab, blade, moved: cuts.get(rng.below(3 * cuts.size + 1)))
      session.expect_on(tab)
      losses.add(session.lost)
      if session.lost > 0 { break }
    }

    session.play(tab, move)
    session.expect_on(tab)
  }

  expect [0, 1, 2].all(count => losses.has(count))
}
