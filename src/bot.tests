import ./game { Game, PlayerCount }
import ./helpers { seeded_deck }

fn rivals_house(played: [Height]) -> House {
  var doorframes = House()
  for height in played { _ = doorframes.play(Mark { height, owner: 1 }) }
  doorframes
}

test "a bot plays for a longer chain" {
  expect choose(rivals_house([50]), 0, Hand { numbers: [55, 40, 30], erasers: 1 }) == :play(40)
}

test "a bot erases a long chain to play it again" {
  doorframes = rivals_house([70, 60, 30])
  expect choose(doorframes, 0, Hand { numbers: [40], erasers: 1 }) == :erase(2)
  expect choose(doorframes, 0, Hand { numbers: [40], erasers: 0 }) == :play(40)
}

test "bots finish any game without a move being refused" (players: PlayerCount, seed: Int) {
  var played = Game(players, seeded_deck(seed))
  while played.turn() is some(seat) {
    _ = played.make_move(seat, choose(played.house, seat, played.hand(seat)))
  }

  expect played.is_over()
}

test "a bot usually beats someone who always plays their tallest card" {
  var wins = 0
  for seed in 0..100 {
    var played = Game(2, seeded_deck(seed))
    while played.turn() is some(seat) {
      hand = played.hand(seat)
      tallest = Move.play(hand.numbers.max() else panic("a hand always has a number"))
      _ = played.make_move(seat, if seat == 0 { tallest } else { choose(played.house, seat, hand) })
    }

    if played.leaders() == [1] { wins += 1 }
  }

  expect wins >= 75
}
