// Shared by the tests of several modules.
import random
import ./cards { Card, Deck }
import ./sitting { Player, Sitting }

// Stands for an eraser in `stacked_deck`.
pub const eraser = 0

// Returns a deck that deals `first` in order, and then the other numbers from the tallest down.
pub fn stacked_deck(first: [Int]) -> Deck {
  var deck: Deck = []
  for height in cards.shortest..=cards.tallest {
    if not first.has(height) { deck.push(:number(height)) }
  }

  deck + first.reversed()
    .map(height => if height == eraser { Card.eraser } else { Card.number(height) })
}

// A whole deck, in an order that the seed repeats.
pub fn seeded_deck(seed: Int) -> Deck {
  var deck = List.filled(cards.eraser_count, Card.eraser) + stacked_deck([]), rng = random.new(seed)
  rng.shuffle(edit deck)
  deck
}

// The first seat gets 30, 40, 50, 60 and 70. The second gets 25, 35, 45, 55, 65 and two erasers.
pub fn sample_deck() -> Deck {
  stacked_deck([30, 40, 50, 60, 70, eraser, eraser, 25, 35, 45, 55, 65])
}

// Ann and Bob are dealt the sample deck, and play these cards in turn.
pub fn sitting_after(played: [Int]) -> Sitting {
  players = ["ann", "bob"].map(name => Player { name, status: :playing })
  var sample = sitting.deal(players, sample_deck()).0
  for height in played {
    seat = sample.game.turn() else panic("the game is over")
    _ = sample.make_move(seat, :play(height)) catch _ { panic("that card isn't held") }
  }

  sample
}
