// The deck, and the hands that are drawn from it.
import ./house { Height }

// From a newborn to a very tall uncle.
pub const shortest: Height = 21
pub const tallest: Height = 80
pub const eraser_count = 3

pub type Card = number(Height) | eraser

// Cards are drawn from the end.
pub type Deck = List<Card>

pub data Hand { numbers: List<Height> = [], erasers: Size = 0 }

// The order is a secret, so this doesn't use a seeded generator, whose first cards give away the
// rest.
pub fn shuffled_deck() -> Deck {
  claim every height: Height { copies(result, height) == Int(21 <= height <= 80) }
  claim numbers_in(result) == 60 and erasers_in(result) == 3

  var deck: Deck = List.filled(eraser_count, Card.eraser)
  for height in shortest..=tallest { deck.push(:number(height)) }

  spec in_order = deck
  prove every height: Height { copies(in_order, height) == Int(21 <= height <= 80) }
  for at in 1..deck.size {
    invariant is_permutation(deck, in_order)

    deck.swap(at, Random.below(at + 1))
  }

  deck
}

pub fn numbers_in(deck: [Card]) -> Size { deck.count(card => card is :number(_)) }

// How many cards of this height a deck has.
pub spec fn copies(deck: [Card], height: Height) -> Int {
  deck.count(card => card == :number(height))
}

pub spec fn Hand.copies(self, height: Height) -> Int { @numbers.count(number => number == height) }

pub spec fn erasers_in(deck: [Card]) -> Int { deck.count(card => card is :eraser) }

// Says that this many erasers and then the number `height` came off the deck, and nothing else did.
pub spec fn is_draw(before: [Card], erasers: Int, height: Height, after: [Card]) -> Bool {
  erasers >= 0
    and before.size == after.size + 1 + erasers
    and after == before[..after.size]
    and before[after.size] == :number(height)
    and every at in after.size + 1..before.size { before[at] is :eraser }
}

// Draws one numbered card, and keeps any erasers that come before it.
pub fn Hand.draw(edit self, edit deck: Deck) {
  proved require numbers_in(deck) > 0

  claim @numbers.size == old @numbers.size + 1
  claim @numbers.last() is some(drawn)
    and @numbers == old @numbers + [drawn]
    and is_draw(old deck, @erasers - old @erasers, drawn, deck)
  claim numbers_in(deck) == numbers_in(old deck) - 1
  claim @erasers + erasers_in(deck) == old @erasers + erasers_in(old deck)
  claim every height: Height {
    @copies(height) + copies(deck, height) == (old self).copies(height) + copies(old deck, height)
  }

  loop {
    invariant @numbers == old @numbers and numbers_in(deck) == numbers_in(old deck)
    invariant every height: Height { copies(deck, height) == copies(old deck, height) }
    invariant @erasers + erasers_in(deck) == old @erasers + erasers_in(old deck)
    invariant deck.is_prefix_of(old deck) and @erasers - old @erasers == (old deck).size - deck.size
    invariant every at in deck.size..(old deck).size { (old deck)[at] is :eraser }

    card = deck.pop() else panic("the deck has a numbered card")
    match card {
      :number(height) => return @numbers.push(height)
      :eraser => @erasers += 1
    }
  }
}

test "a deck has each height once, and three erasers" {
  for _ in 0..200 {
    deck = shuffled_deck()
    expect deck.size == 63 and numbers_in(deck) == 60
    for height in 21..=80 { expect deck.has(:number(height)) }
  }
}

expect shuffled_deck() != shuffled_deck()

test "a shuffle puts a card in each place about equally often" {
  height = each(shortest, 50, tallest)
  var times = List.filled(63, 0)
  for _ in 0..63 * 100 {
    times[shuffled_deck().find(:number(height)) else panic("every height is there")] += 1
  }

  // These are six standard deviations from 100.
  expect times.all(count => 40 <= count <= 160)
}

test "erasers come free with a draw" {
  var hand = Hand {}, deck: Deck = [:eraser, :number(40), :eraser, :eraser]
  hand.draw(edit deck)
  expect hand == Hand { numbers: [40], erasers: 2 }
  expect deck == [:eraser]
}
