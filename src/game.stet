// One game: whose turn it is, who holds what, and the scores. Players are known only by their
// seats.
import ./cards { Deck, Hand }
import ./house { Chain, Height, House, Mark, Seat }

pub const min_players = 2
pub const max_players = 4
pub const hand_size = 5

pub type PlayerCount = Int where min_players <= it <= max_players

// An eraser with no frame starts where the last chain ended.
pub type Move = play(Height) | erase(frame: Size?)

pub type Refusal =
  | game_over
  | not_your_turn
  | card_not_held
  | no_eraser
  | no_last_chain
  | frame_not_erasable

pub type Game {
  pub readonly players: PlayerCount,
  pub readonly house: House = House(),
  pub readonly scores: List<Int>,
  pub readonly turns_taken: Size = 0,
  last_chain_end: Size? = none,  // This is none unless the last card played was a number.
  hands: List<Hand>,
  deck: Deck,
}
  claim @scores.size == @players and @hands.size == @players
  // Everyone always has a number to play, and the deck lasts to the end.
  claim every hand in @hands { hand.numbers.size >= hand_size }
  claim 0 <= rounds_for(@players) * @players - @turns_taken <= cards.numbers_in(@deck)

// How many cards of this height there are, in the deck, in hands and on the doorframes.
spec fn Game.copies(self, height: Height) -> Int {
  cards.copies(@deck, height)
    + @hands.sum(hand => hand.copies(height))
    + house.copies(@house.frames, height)
}

// How many erasers haven't been played yet.
spec fn Game.erasers(self) -> Int { cards.erasers_in(@deck) + @hands.sum(hand => hand.erasers) }

// Each is a multiple of the number of players, so that everyone leads equally often.
table rounds_for(players: PlayerCount) -> Int {
  2    => 12
  3    => 9
  else => 8
}

pub fn Game.new(players: PlayerCount, take deck: Deck) -> Game {
  require cards.numbers_in(deck) >= (hand_size + rounds_for(players)) * players

  claim result.players == players and result.turns_taken == 0 and result.house.frames.is_empty()
  claim every score in result.scores { score == 0 }
  claim every card: Height { result.copies(card) == cards.copies(old deck, card) }
  claim result.erasers() == cards.erasers_in(old deck)
  claim every hand in result.hands { hand.numbers.size == 5 }

  var hands = List<Hand>()
  for seat in 0..players {
    invariant cards.numbers_in(deck) == cards.numbers_in(old deck) - seat * hand_size

    hands.push(deal_hand(edit deck))
  }

  Game { players, scores: List.filled(players, 0), hands, deck }
}

fn deal_hand(edit deck: Deck) -> Hand {
  proved require cards.numbers_in(deck) >= hand_size

  claim result.numbers.size == hand_size
  claim cards.numbers_in(deck) == cards.numbers_in(old deck) - hand_size
  claim result.erasers + cards.erasers_in(deck) == cards.erasers_in(old deck)
  claim every card: Height {
    result.copies(card) + cards.copies(deck, card) == cards.copies(old deck, card)
  }

  var hand = Hand {}
  for drawn in 0..hand_size {
    invariant cards.numbers_in(deck) == cards.numbers_in(old deck) - drawn

    hand.draw(edit deck)
  }

  hand
}

// ## Turns

pub fn Game.rounds(self) -> Int { rounds_for(@players) }

pub fn Game.rounds_played(self) -> Size { @turns_taken / @players }

pub fn Game.is_between_rounds(self) -> Bool { @turns_taken % @players == 0 }

pub fn Game.is_over(self) -> Bool { @turns_taken == @rounds() * @players }

// Whose turn it is, until the game is over. The last player of a round has the last word on its top
// marks, so the lead moves on by one seat each round.
pub fn Game.turn(self) -> Seat? {
  claim (result is none) == @is_over()
  claim if result is some(seat) { seat < @players }

  if @is_over() { none } else { (@turns_taken + @rounds_played()) % @players }
}

pub fn Game.hand(self, seat: Seat) -> read Hand { @hands[seat] }

fn Game.check_turn(self, seat: Seat) {
  turn = @turn() else fail Refusal.game_over
  if turn != seat { fail Refusal.not_your_turn }
}

// ## Moves

pub fn Game.make_move(edit self, seat: Seat, move: Move) -> Chain {
  match move {
    :play(height) => @play(seat, height)
    :erase(frame) => @erase(seat, frame)
  }
}

// Plays a numbered card and draws another, which ends the turn.
fn Game.play(edit self, seat: Seat, height: Height) -> Chain {
  claim succeeds == ((old self).turn() == seat and (old @hands)[seat].numbers.has(height))
  claim if fails { self == old self }
  claim every card: Height { @copies(card) == (old self).copies(card) }
  claim @erasers() == (old self).erasers()
  claim if succeeds {
    result[0] == Mark { height, owner: seat }
      and house.is_play(old @house.frames, result, @house.frames)
      and @turns_taken == old @turns_taken + 1
      and @last_chain_end == result.size - 1
  }

  // The card leaves the player's own hand, what comes off the deck goes there, and no other
  // changes.
  claim if succeeds {
    (was, hand) = ((old @hands)[seat], @hands[seat])
    was.numbers.find(height) is some(place)
      and hand.numbers.last() is some(drawn)
      and hand.numbers == was.numbers.without(place) + [drawn]
      and cards.is_draw(old @deck, hand.erasers - was.erasers, drawn, @deck)
      and every other in 0..@players { other == seat or @hands[other] == (old @hands)[other] }
  }

  claim if succeeds {
    every player in 0..@players {
      for_chain = if player == seat { result.size } else { 0 }
      for_tops = if @turns_taken % @players == 0 { @house.top_marks(player) } else { 0 }
      @scores[player] == (old @scores)[player] + for_chain + for_tops
    }
  }

  @check_turn(seat)
  held = @hands[seat].numbers.find(height) else fail Refusal.card_not_held
  _ = @hands[seat].numbers.remove(held)
  chain = @house.play(Mark { height, owner: seat })
  @last_chain_end = chain.size - 1
  @hands[seat].draw(edit @deck)
  @scores[seat] += chain.size
  @turns_taken += 1
  if @turns_taken % @players == 0 { score_top_marks(edit @scores, @house) }
  chain
}

// Plays an eraser on a frame, or else where the last chain ended. The mark that comes off goes back
// to its owner's hand. The turn goes on.
fn Game.erase(edit self, seat: Seat, frame: Size?) -> Chain {
  spec chosen = frame else old @last_chain_end

  claim succeeds
    == ((old self).turn() == seat
      and (old @hands)[seat].erasers > 0
      and chosen is some(at)
      and (old @house).can_erase(at))
  claim if fails { self == old self }
  claim every card: Height { @copies(card) == (old self).copies(card) }
  claim @erasers() == (old self).erasers() - Int(succeeds)
  claim @scores == old @scores and @turns_taken == old @turns_taken and @deck == old @deck
  claim if succeeds {
    chosen == result.size - 1
      and house.is_play(@house.frames, result, old @house.frames)
      and @last_chain_end is none
  }

  // The player gives up one eraser, the mark's owner gets its card, and no hand changes otherwise.
  claim if succeeds {
    result[0].owner < @players and every player in 0..@players {
      (was, hand) = ((old @hands)[player], @hands[player])
      returned = if player == result[0].owner { [result[0].height] } else { [] }
      hand.numbers == was.numbers + returned and hand.erasers == was.erasers - Int(player == seat)
    }
  }

  @check_turn(seat)
  if @hands[seat].erasers == 0 { fail Refusal.no_eraser }
  end = frame else @last_chain_end else fail Refusal.no_last_chain
  if not @house.can_erase(end) { fail Refusal.frame_not_erasable }

  @hands[seat].erasers -= 1
  chain = @house.erase(end)
  @last_chain_end = none
  @hands[chain[0].owner].numbers.push(chain[0].height)
  chain
}

// ## Scores

fn score_top_marks(edit scores: [Int], doorframes: House) {
  claim every seat in 0..scores.size {
    scores[seat] == (old scores)[seat] + doorframes.top_marks(seat)
  }

  for seat in 0..scores.size { scores[seat] += doorframes.top_marks(seat) }
}

// The seats with the highest score. At the end of the game, they share the win.
pub fn Game.leaders(self) -> List<Seat> {
  @seats().filter(seat => @scores.all(score => score <= @scores[seat]))
}

pub fn Game.seats(self) -> List<Seat> { List.filled_by(@players, seat => seat) }
