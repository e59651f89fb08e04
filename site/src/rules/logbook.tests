const flat_side = Cut { facing: 120, reach: 5600 }
const nick = Cut { facing: 250, reach: 9800 }

test "a game comes back from its saved text as it was" (cuts: List<Cut>, number: moons.Number) {
  var game = Game(Moon(number), cuts: cuts), book = Logbook {}
  game.wait_a_night()
  game.ping()
  book.write(game)
  read_back = json.decode<Logbook>(json.encode(book))
  expect read_back.resume(read_back.current) == game
}

test "the best is the win with the fewest slices, and a loss never counts" {
  var book = Logbook {}
  steps: List<(List<Cut>, Int?)> = [
    ([nick], none),
    ([flat_side, nick], 2),
    ([], 2),
    ([flat_side], 1),
    ([flat_side, nick], 1),
  ]
  for (cuts, fewest) in steps {
    book.write(Game(Moon(1), cuts: cuts))
    expect book.entry(1).best.map(best => Int(best.size)) == fewest
  }
}

test "a saved echo that isn't one of the asteroid's faces is dropped" {
  var book = Logbook {}
  book.entries[1] = Entry { echoes: [nick, flat_side, flat_side] }
  expect book.resume(1).echoes == [flat_side]
}

test "there's always a new stray to try, until the numbers run out" {
  var book = Logbook {}
  expect book.listed() == [1, 2, 3, 4, 5, 6, 7]
  book.write(Game(Moon(7)))
  expect book.listed().last() == 8
  book.write(Game(Moon(moons.last_number)))
  expect book.listed().last() == moons.last_number
}
