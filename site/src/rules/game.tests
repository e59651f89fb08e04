test "a game begins with the blank and the first night" {
  game = Game(Moon(3))
  expect game.model == shape.blank() and game.nights_seen == 1 and not game.is_won()
  expect game.score().seen() == 24 and game.score().awaited == 48
}

test "the asteroid's own cuts bring in every night at once, and win" {
  var game = Game(Moon(3))
  game.recut(game.moon.asteroid.cuts())
  expect game.is_won() and game.score() == Score { fitting: 72 }
}

test "a night that has come stays when the model stops fitting" {
  var game = Game(Moon(3), cuts: Moon(3).asteroid.cuts())
  game.recut([])
  expect game.nights_seen == 3 and not game.is_won()
}

test "waiting brings one night at a time, until there are no more" {
  var game = Game(Moon(3))
  for expected in [2, 3, 3] {
    game.wait_a_night()
    expect game.nights_seen == expected
  }
}

test "a count of nights that makes no sense is brought into range" {
  expect Game(Moon(1), nights_seen: -4).nights_seen == 1
  expect Game(Moon(1), nights_seen: 99).nights_seen == 2
}

test "fitting the first night alone brings the second, and doesn't win" {
  // This is Pip's flat side, put on nearly the opposite side of the stone.
  var game = Game(Moon(1))
  game.recut([Cut { facing: 296, reach: 5600 }])
  expect game.nights_seen == 2 and not game.is_won()
}

test "a shape that differs from the hidden one wins if it fits" {
  // Pip has one flat side, and this has three.
  cuts = [
    Cut { facing: 117, reach: 5700 },
    Cut { facing: 124, reach: 5700 },
    Cut { facing: 250, reach: 9800 },
  ]
  game = Game(Moon(1), cuts: cuts)
  expect game.model.cuts() == cuts and game.is_won()
}

test "cutting along every echo wins" (number: moons.Number) {
  var game = Game(Moon(number))
  while game.next_echo() is not none { game.ping() }
  game.recut(game.echoes)
  expect game.is_won()
}
