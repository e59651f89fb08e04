import json
import test_tabs { BrowserTab, css, open_blank_tab }
import ../helpers {
  coach, has_handle, legend, open_sliced, open_still, saved_logbook, slice, slices,
}
import ../rules/logbook { Entry }
import ../samples { pip_solved, pip_uncut }

with test_tabs

test "the moon, its slices, its nights and its echoes are there after a reload" {
  tab = open_still()
  slice(tab, 120.0, 0.56)
  tab.click("Next moon")
  slice(tab, 90.0, 0.7)
  tab.click("Look now")
  tab.click("Radar hint")
  tab.reload()
  expect tab.texts(css(".scoreboard h2")) == ["Biscuit"] and has_handle(tab, 90.0, 0.7)
  expect tab.count(css(".night canvas")) == 2
  expect coach(tab)[0] == "Radar has found 1 of 2 flat faces"
}

test "a second tab takes up the first one's slices, and can't undo them" {
  set_time_limit(2m)
  (first, second) = (open_still(), open_still())
  slice(second, 0.0, 0.9)
  expect slices(first) == "1 slice" and second.is_enabled("Undo")
  slice(first, 180.0, 0.9)
  expect slices(second) == "2 slices" and second.is_disabled("Undo")
}

test "tabs on different moons leave each other alone" {
  set_time_limit(2m)
  (first, second) = (open_still(), open_still())
  slice(first, 120.0, 0.56)
  first.click("Next moon")
  slice(second, 0.0, 0.9)
  slice(first, 90.0, 0.7)
  expect slices(first) == "1 slice" and slices(second) == "2 slices"
  expect first.is_enabled("Undo") and second.is_enabled("Undo")
}

test "a logbook that can't be read gives a new game" {
  tab = open_blank_tab()
  tab.store(:local, "chisel-logbook", `{"current": 0}`)
  tab.visit("/")
  expect legend(tab) == pip_uncut
  tab.store(:unsent, "chisel-logbook", `{"current": 0}`)
  tab.reload()
  expect legend(tab) == pip_uncut
}

test "the game can be played when nothing can be saved" {
  tab = open_still()
  tab.set_storage_full(true)
  slice(tab, 120.0, 0.56)
  expect legend(tab) == pip_solved
}

// This is what the first version of the page saved for a stray, less two slices.
const old_logbook = """
  \{"current":7,"entries":[[7,\{
    "cuts":[\{"facing":44,"reach":6903},\{"facing":125,"reach":7551},\{"facing":201,"reach":7270}],
    "nights_seen":3,
    "echoes":[\{"facing":44,"reach":6903}],
    "best":null
  }]]}
  """

test "an old logbook's stray is taken up where it was left, and the same slices win it" {
  tab = open_still(logbook: old_logbook)
  expect tab.texts(css(".scoreboard h2")) == ["Stray 7"] and slices(tab) == "3 slices"
  expect tab.count(css(".night canvas")) == 3
  expect coach(tab)[0] == "Radar has found 1 of 5 flat faces"
  slice(tab, 245.0, 0.5271)
  slice(tab, 328.0, 0.5394)
  expect legend(tab) == "72 fit, 0 too bright, 0 too dim, 0 to come"
  expect coach(tab)[1].ends_with("is 100% like it.")
}

test "choosing a moon is saved by itself, and so is looking at a night" {
  tab = open_still()
  tab.click("Moons")
  tab.click(css(".shelf li:nth-child(7) button"))
  tab.reload()
  expect tab.texts(css(".scoreboard h2")) == ["Stray 7"]
  tab.click("Look now")
  tab.reload()
  expect tab.count(css(".night canvas")) == 2
}

test "a slice in one tab doesn't take away the hint or the night that another tab got" {
  set_time_limit(2m)
  (first, second) = (open_still(), open_still())
  first.click("Radar hint")
  first.click("Look now")
  slice(second, 0.0, 0.9)
  for tab in [first, second] {
    expect slices(tab) == "1 slice" and tab.count(css(".night canvas")) == 2
    expect coach(tab)[0] == "Radar has found 1 of 1 flat face"
  }
}

// Everything that a player can do to the logbook.
type Move = slice | fresh_stone | undo | redo | hint | look | other_moon

// Flint has one slice and another that was undone, so every move can be made.
fn open_under_way() -> BrowserTab {
  tab = open_sliced(3, [(90.0, 0.7), (270.0, 0.7)])
  tab.click("Undo")
  tab
}

fn make(tab: BrowserTab, move: Move) {
  match move {
    :slice => slice(tab, 180.0, 0.7)
    :fresh_stone => tab.click("Fresh stone")
    :undo => tab.click("Undo")
    :redo => tab.click("Redo")
    :hint => tab.click("Radar hint")
    :look => tab.click("Look now")
    :other_moon => {
      tab.click("Moons")
      tab.click(css(".shelf li:nth-child(2) button"))
    }
  }
}

// The moon's number, and how many slices, nights and hints it has.
table after(move: Move) -> (Int, Int, Int, Int) {
  :slice or :redo       => (3, 2, 1, 0)
  :fresh_stone or :undo => (3, 0, 1, 0)
  :hint                 => (3, 1, 1, 1)
  :look                 => (3, 1, 2, 0)
  :other_moon           => (2, 0, 1, 0)
}

fn progress_in(book: Logbook) -> (Int, Int, Int, Int) {
  entry = book.entry(book.current)
  (book.current, entry.cuts.size, entry.nights_seen, entry.echoes.size)
}

// No step kills the browser, so this looks in the one area that outlasts that.
test "every move is saved where it outlasts a browser that's killed" {
  set_time_limit(3m)
  (tab, move) = (open_under_way(), each(Move.all))
  make(tab, move)
  expect progress_in(saved_logbook(tab)) == after(move)
  if move == :slice {
    expect (tab.stored(:unsent, "chisel-logbook") else "").contains(`{"facing":180,"reach":7000}`)
  }
}

test "a logbook that the first version saved is carried over whole" {
  tab = open_still(logbook: old_logbook)
  make(tab, :other_moon)
  expect saved_logbook(tab).entry(7) == json.decode<Logbook>(old_logbook).entry(7)
  tab.reload()
  expect tab.texts(css(".scoreboard h2")) == ["Biscuit"]
}

// Two of Flint's faces and one of Biscuit's, each with a hint and a later night.
const flint_elsewhere = Entry {
  cuts: [Cut { facing: 75, reach: 4800 }, Cut { facing: 310, reach: 5200 }],
  nights_seen: 3,
  echoes: [Cut { facing: 75, reach: 4800 }],
}

const biscuit_elsewhere = Entry {
  cuts: [Cut { facing: 40, reach: 6400 }],
  nights_seen: 2,
  echoes: [Cut { facing: 40, reach: 6400 }],
}

// Another tab saves its work, and the news hasn't reached this one.
fn save_unheard(tab: BrowserTab, number: moons.Number, entry: Entry) {
  var book = saved_logbook(tab)
  book.entries[number] = entry
  tab.store(:unsent, "chisel-logbook", json.encode(book), is_heard: false)
}

test "a tab that has missed a save doesn't wipe the slices that were saved" {
  tab = open_sliced(3, [])
  tab.click("Look now")
  save_unheard(tab, 3, flint_elsewhere)
  tab.click("Radar hint")
  tab.reload()
  expect slices(tab) == "2 slices"
}

test "no move loses what another tab has saved, and the page then shows what's saved" {
  set_time_limit(5m)
  (tab, move) = (open_under_way(), each(Move.all))
  (number, theirs) = each((moons.Number(3), flint_elsewhere), (2, biscuit_elsewhere))
  save_unheard(tab, number, theirs)
  make(tab, move)

  book = saved_logbook(tab)
  expect book.entry(number) == theirs and book.current == after(move).0
  if book.current != number { expect progress_in(book) == after(move) }

  shown = book.entry(book.current)
  expect slices(tab) == shown.cuts.size.with_noun("slice", "slices")
  expect tab.count(css(".night canvas")) == shown.nights_seen
  expect coach(tab)[0].starts_with("Radar") != shown.echoes.is_empty()

  // Undo would bring back the older stone.
  if book.current == number { expect tab.is_disabled("Undo") and tab.is_disabled("Redo") }
}
