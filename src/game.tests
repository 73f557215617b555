import ./helpers { sample_deck }

test "a play scores for its last frame, and a round for the top marks" {
  var game = Game(2, sample_deck())
  _ = game.play(0, 50)
  expect game.scores == [1, 0]
  expect game.hand(0).numbers == [30, 40, 60, 70, 80]

  // 45 bumps 50 to the second frame, and each of them tops a frame.
  _ = game.play(1, 45)
  expect game.scores == [1 + 1, 2 + 1]
  expect game.leaders() == [1]

  // The frames end up as 25 30 / 45 / 50.
  _ = game.play(1, 25)
  _ = game.play(0, 30)
  expect game.scores == [2 + 1 + 2, 3 + 3 + 1]
}

test "a play is refused out of turn, or without the card" {
  var game = Game(2, sample_deck())
  expect game.play(1, 25) fails :not_your_turn
  expect game.play(0, 25) fails :card_not_held
  expect game == Game(2, sample_deck())
}

expect Game(3, sample_deck()).leaders() == [0, 1, 2]

test "everyone plays once in each round, and last equally often" {
  (players, rounds) = each((2, 12), (3, 9), (4, 8))
  var game = Game(players, sample_deck()), order = List<Seat>()
  while game.turn() is some(seat) {
    order.push(seat)
    _ = game.play(seat, game.hand(seat).numbers[0])
  }

  expect order.size == players * rounds
  expect game.play(0, game.hand(0).numbers[0]) fails :game_over

  var times_last = List.filled(players, 0)
  for round in order.chunks(players) {
    expect round.sorted() == game.seats()
    times_last[round[players - 1]] += 1
  }

  expect times_last == List.filled(players, rounds / players)
}
