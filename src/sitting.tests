import ./helpers { sample_deck, sitting_after }

test "the end of a round is an event" {
  var sitting = sitting_after([50])
  events = sitting.make_move(1, :play(55))
  expect events is [:played(_), _]
  expect events[1] == :round_ended(1, [0, 1])
}

test "bots move until it's a person's turn" {
  players = [Player { name: "bot", status: :bot }, Player { name: "ann", status: :playing }]
  (sitting, events) = deal(players, sample_deck())
  expect events is [:dealt, :played(_)]
  expect sitting.game.turn() == 1
}

test "a bot takes over a seat, and moves at once if it's that seat's turn" {
  var sitting = sitting_after([])
  expect sitting.hand_over(0) is [:handed_over(0), :played(_)]
  expect sitting.seat_of("ann") is none
  expect sitting.game.turn() == sitting.seat_of("bob")

  _ = sitting.hand_over(1)
  expect sitting.game.is_over()
}

test "a player is away only after missing two turns in a row" {
  var sitting = sitting_after([50])
  expect sitting.time_out()[0] == :out_of_time(1)

  // Bob leads the second round, and the bot has played only the turn that he missed.
  expect sitting.game.turns_taken == 2
  for seat in [1, 0, 0] {
    _ = sitting.make_move(seat, :play(sitting.game.hand(seat).numbers[0]))
  }

  expect not sitting.time_out().has(:went_away(1))
  expect sitting.time_out().has(:went_away(1))
  expect sitting.game.turn() == 0
}

test "an eraser shows that its player is back, even if they miss the rest of that turn" {
  var sitting = sitting_after([50])
  _ = sitting.time_out()
  _ = sitting.make_move(1, :erase(none))
  expect not sitting.time_out().has(:went_away(1))
}

test "someone who takes their seat back has no missed turns" {
  var sitting = sitting_after([50])
  _ = sitting.time_out()
  _ = sitting.restore_seat(1)
  expect not sitting.time_out().has(:went_away(1))
}

test "after five returns, two missed turns lose the seat for good" {
  var sitting = sitting_after([50])
  returns = each(4, 5)
  for _ in 0..returns { _ = sitting.restore_seat(1) }
  _ = sitting.time_out()
  expect sitting.time_out()[1]
    == if returns == 4 { Event.went_away(1) } else { Event.handed_over(1) }
  expect sitting.players[1].may_return() == (returns == 4)
}
