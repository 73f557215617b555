import ./helpers { eraser, sample_deck, stacked_deck }

test "a play scores for its last frame, and a round for the top marks" {
  var game = Game(2, sample_deck())
  _ = game.play(0, 50)
  expect game.scores == [1, 0]
  expect game.hand(0).numbers == [30, 40, 60, 70, 80]

  // 45 bumps 50 to the second frame, and each of them tops a frame.
  _ = game.play(1, 45)
  expect game.scores == [1 + 1, 2 + 1]
  expect game.leaders() == [1]

  // The frames end up as 25 30 / 45 / 50.
  _ = game.play(1, 25)
  _ = game.play(0, 30)
  expect game.scores == [2 + 1 + 2, 3 + 3 + 1]
}

test "a play changes only its player's hand, which gets the erasers that it turns up" {
  var game = Game(2, stacked_deck([30, 40, 50, 60, 70, 25, 35, 45, 55, 65, eraser, 21, eraser]))
  _ = game.play(0, 50)
  expect game.hand(0) == Hand { numbers: [30, 40, 60, 70, 21], erasers: 1 }
  expect game.hand(1) == Hand { numbers: [25, 35, 45, 55, 65] }
}

test "a play is refused out of turn, or without the card" {
  var game = Game(2, sample_deck())
  expect game.play(1, 25) fails :not_your_turn
  expect game.play(0, 25) fails :card_not_held
  expect game == Game(2, sample_deck())
}

expect Game(3, sample_deck()).leaders() == [0, 1, 2]

test "everyone plays once in each round, and last equally often" {
  (players, rounds) = each((2, 12), (3, 9), (4, 8))
  var game = Game(players, sample_deck()), order = List<Seat>()
  while game.turn() is some(seat) {
    order.push(seat)
    _ = game.play(seat, game.hand(seat).numbers[0])
  }

  expect order.size == players * rounds
  expect game.play(0, game.hand(0).numbers[0]) fails :game_over

  var times_last = List.filled(players, 0)
  for round in order.chunks(players) {
    expect round.sorted() == game.seats()
    times_last[round[players - 1]] += 1
  }

  expect times_last == List.filled(players, rounds / players)
}

test "turns go round the table, and the lead moves on by one seat each round" {
  var game = Game(3, sample_deck())
  for seat in [0, 1, 2, 1, 2, 0, 2, 0, 1, 0] {
    expect game.turn() == seat
    _ = game.play(seat, game.hand(seat).numbers[0])
  }
}

test "an eraser undoes the last chain, and returns the card to its owner" {
  var game = Game(2, sample_deck())
  _ = game.play(0, 50)
  expect game.erase(1, none) == [Mark { height: 50, owner: 0 }]
  expect game.house == House()
  expect game.hand(0).numbers == [30, 40, 60, 70, 80, 50]
  expect game.hand(1) == Hand { numbers: [25, 35, 45, 55, 65], erasers: 1 }

  // The point that it scored stays, and the turn goes on.
  expect game.scores == [1, 0]
  expect game.turn() == 1
}

test "an eraser can reach an older chain" {
  var game = Game(2, sample_deck())
  for (seat, height) in [(0, 50), (1, 45), (1, 55), (0, 60), (0, 70)] {
    _ = game.play(seat, height)
  }

  expect game.erase(1, 1).map(mark => mark.height) == [45, 50]
  expect game.house.frames[0].map(mark => mark.height) == [50, 55, 60, 70]
  expect game.hand(1).numbers.has(45)
  expect game.erase(1, none) fails :no_last_chain
}

test "an eraser is refused unless it's held, in turn and has somewhere to start" {
  var game = Game(2, sample_deck())
  expect game.erase(0, none) fails :no_eraser
  expect game.erase(1, none) fails :not_your_turn
  _ = game.play(0, 50)
  _ = game.play(1, 45)

  before = game
  expect game.erase(1, each(0, 2, 99)) fails :frame_not_erasable
  expect game == before
}
