// One game: whose turn it is, who holds what, and the scores. Players are known only by their
// seats.
import ./cards { Card, Deck, Hand }
import ./house { Chain, Height, House, Mark, Seat }

pub const min_players = 2
pub const max_players = 4
pub const hand_size = 5

pub type PlayerCount = Int where min_players <= it <= max_players

// An eraser with no frame starts where the last chain ended.
pub type Move = play(Height) | erase(frame: Size?)

pub type Refusal =
  | game_over
  | not_your_turn
  | card_not_held
  | no_eraser
  | no_last_chain
  | frame_not_erasable

pub type Game {
  pub readonly players: PlayerCount,
  pub readonly house: House = House(),
  pub readonly scores: List<Int>,
  pub readonly turns_taken: Size = 0,
  last_chain_end: Size? = none,  // This is none unless the last card played was a number.
  hands: List<Hand>,
  deck: Deck,
}
  claim @scores.size == @players and @hands.size == @players
  // Everyone always has a number to play, and the deck lasts to the end.
  claim every hand in @hands { hand.numbers.size >= hand_size }
  claim 0 <= rounds_for(@players) * @players - @turns_taken <= cards.numbers_in(@deck)
  // So that an erased mark has a hand to return to.
  claim house.has_owners_below(@house.frames, @players)
  // So that no sum overflows. A turn adds at most one frame, and scores at most two for each.
  claim @house.frames.size <= @turns_taken
  claim every score in @scores { 0 <= score <= 64 * @turns_taken }
  claim every hand in @hands { hand.erasers + @deck.size <= 1 << 48 }

// How many cards of this height there are, in the deck, in hands and on the doorframes.
spec fn Game.copies(self, height: Height) -> Int {
  cards.copies(@deck, height)
    + @hands.sum(hand => hand.copies(height))
    + house.copies(@house.frames, height)
}

// How many erasers haven't been played yet.
spec fn Game.erasers(self) -> Int { cards.erasers_in(@deck) + @hands.sum(hand => hand.erasers) }

// Each is a multiple of the number of players, so that everyone leads equally often.
table rounds_for(players: PlayerCount) -> Int {
  2    => 12
  3    => 9
  else => 8
}

pub fn Game.new(players: PlayerCount, take deck: Deck) -> Game {
  require cards.numbers_in(deck) >= (hand_size + rounds_for(players)) * players

  claim result.players == players and result.turns_taken == 0 and result.house.frames.is_empty()
  claim every score in result.scores { score == 0 }
  claim every card: Height { result.copies(card) == cards.copies(old deck, card) }
  claim result.erasers() == cards.erasers_in(old deck)
  claim every hand in result.hands { hand.numbers.size == 5 }

  var hands = List<Hand>()
  for seat in 0..players {
    invariant cards.numbers_in(deck) == cards.numbers_in(old deck) - seat * hand_size

    hands.push(deal_hand(edit deck))
  }

  Game { players, scores: List.filled(players, 0), hands, deck }
}

fn deal_hand(edit deck: Deck) -> Hand {
  proved require cards.numbers_in(deck) >= hand_size

  claim result.numbers.size == hand_size
  claim cards.numbers_in(deck) == cards.numbers_in(old deck) - hand_size
  claim result.erasers + cards.erasers_in(deck) == cards.erasers_in(old deck)
  claim every card: Height {
    result.copies(card) + cards.copies(deck, card) == cards.copies(old deck, card)
  }

  var hand = Hand {}
  for drawn in 0..hand_size {
    invariant cards.numbers_in(deck) == cards.numbers_in(old deck) - drawn

    hand.draw(edit deck)
  }

  hand
}

// ## Turns

pub fn Game.rounds(self) -> Int { rounds_for(@players) }

pub fn Game.rounds_played(self) -> Size { @turns_taken / @players }

pub fn Game.is_between_rounds(self) -> Bool { @turns_taken % @players == 0 }

pub fn Game.is_over(self) -> Bool {
  claim result == ((@players, @turns_taken) is (2, 24) | (3, 27) | (4, 32))

  @turns_taken == @rounds() * @players
}

// Whose turn it is, until the game is over. The last player of a round has the last word on its top
// marks, so the lead moves on by one seat each round.
pub fn Game.turn(self) -> Seat? {
  claim (result is none) == @is_over()
  claim if result is some(seat) {
    lead = (@turns_taken / @players) % @players
    seat < @players and seat == (lead + @turns_taken % @players) % @players
  }

  if @is_over() { none } else { (@turns_taken + @rounds_played()) % @players }
}

// Nobody gets two turns in one round. A round has as many turns as seats, so nobody is skipped.
pub proof fn one_turn_a_round(earlier: Game, later: Game) {
  require earlier.players == later.players, earlier.rounds_played() == later.rounds_played()
  require earlier.turns_taken < later.turns_taken
  claim earlier.turn() is some(first) and later.turn() is some(second) and first != second
}

pub fn Game.hand(self, seat: Seat) -> read Hand { @hands[seat] }

fn Game.check_turn(self, seat: Seat) {
  turn = @turn() else fail Refusal.game_over
  if turn != seat { fail Refusal.not_your_turn }
}

// ## Moves

pub fn Game.make_move(edit self, seat: Seat, move: Move) -> Chain {
  claim never panics
  claim succeeds == (old self).allows(seat, move)
  claim if fails { self == old self } else { is_move(old self, seat, move, result, self) }

  // No numbered card is lost or duplicated, and an eraser goes only by being played.
  claim every card: Height { @copies(card) == (old self).copies(card) }
  claim @erasers() == (old self).erasers() - Int(succeeds and move is :erase(_))

  match move {
    :play(height) => @play(seat, height)
    :erase(frame) => @erase(seat, frame)
  }
}

// Plays a numbered card and draws another, which ends the turn.
fn Game.play(edit self, seat: Seat, height: Height) -> Chain {
  claim succeeds == (old self).allows(seat, :play(height))
  claim if fails { self == old self } else { is_play(old self, seat, height, result, self) }
  claim every card: Height { @copies(card) == (old self).copies(card) }
  claim @erasers() == (old self).erasers()

  @check_turn(seat)
  held = @hands[seat].numbers.find(height) else fail Refusal.card_not_held
  _ = @hands[seat].numbers.remove(held)
  chain = @house.play(Mark { height, owner: seat })
  @last_chain_end = chain.size - 1
  @hands[seat].draw(edit @deck)
  @scores[seat] += chain.size
  @turns_taken += 1
  if @turns_taken % @players == 0 { score_top_marks(edit @scores, @house) }
  chain
}

// Plays an eraser on a frame, or else where the last chain ended. The mark that comes off goes back
// to its owner's hand. The turn goes on.
fn Game.erase(edit self, seat: Seat, frame: Size?) -> Chain {
  claim succeeds == (old self).allows(seat, :erase(frame))
  claim if fails { self == old self } else { is_erase(old self, seat, frame, result, self) }
  claim every card: Height { @copies(card) == (old self).copies(card) }
  claim @erasers() == (old self).erasers() - Int(succeeds)

  @check_turn(seat)
  if @hands[seat].erasers == 0 { fail Refusal.no_eraser }
  end = frame else @last_chain_end else fail Refusal.no_last_chain
  if not @house.can_erase(end) { fail Refusal.frame_not_erasable }

  @hands[seat].erasers -= 1
  chain = @house.erase(end)
  @last_chain_end = none
  @hands[chain[0].owner].numbers.push(chain[0].height)
  chain
}

// After any play, whoever is next may use an eraser that they hold, with no frame or with the one
// where the chain ended. That restores the previous doorframes exactly, and returns the card just
// played to its player, who keeps the one that they drew. Only the prover needs this function.
pub fn erase_undoes_play(
  before: Game,
  seat: Seat,
  height: Height,
  names_frame: Bool,
) -> ProofOnly<Bool> fails nothing {
  claim result

  var game = before
  played = game.make_move(seat, :play(height)) catch _ { return proof_only(true) }
  next = game.turn() else return proof_only(true)
  if game.hands[next].erasers == 0 { return proof_only(true) }

  spec between = game
  spec drawn = between.hands[seat].numbers[between.hands[seat].numbers.size - 1]
  frame: Size? = if names_frame { played.size - 1 } else { none }
  erased = game.make_move(next, :erase(frame)) catch _ { return proof_only(false) }
  proof house.one_play_leads_to(between.house, before.house, played, game.house, erased)
  proof_only(
    game.house == before.house
      and erased == played
      and is_permutation(game.hands[seat].numbers, before.hands[seat].numbers + [drawn])
      and every other in 0..game.players {
        other == seat or game.hands[other].numbers == before.hands[other].numbers
      }
  )
}

// ## Scores

fn score_top_marks(edit scores: [Int], doorframes: House) {
  claim every seat in 0..scores.size {
    scores[seat] == (old scores)[seat] + doorframes.top_marks(seat)
  }

  for seat in 0..scores.size { scores[seat] += doorframes.top_marks(seat) }
}

// The seats with the highest score. At the end of the game, they share the win.
pub fn Game.leaders(self) -> List<Seat> {
  claim every seat: Seat {
    result.has(seat) == (seat < @players and every score in @scores { score <= @scores[seat] })
  }

  // Somebody always wins, and nobody is named twice.
  claim not result.is_empty()
  claim every at in 1..result.size { result[at - 1] < result[at] }

  @seats().filter(seat => @scores.all(score => score <= @scores[seat]))
}

pub fn Game.seats(self) -> List<Seat> { List.filled_by(@players, seat => seat) }

// ## The rules, as the claims state them

pub spec fn Game.allows(self, seat: Seat, move: Move) -> Bool {
  @turn() == seat and match move {
    :play(height) => @hands[seat].numbers.has(height)
    :erase(frame) =>
      @hands[seat].erasers > 0 and (frame else @last_chain_end) is some(at) and @house.can_erase(at)
  }
}

// Says all that a move changes, given the chain that it reported.
pub spec fn is_move(before: Game, seat: Seat, move: Move, chain: [Mark], after: Game) -> Bool {
  match move {
    :play(height) => is_play(before, seat, height, chain, after)
    :erase(frame) => is_erase(before, seat, frame, chain, after)
  }
}

spec fn is_play(before: Game, seat: Seat, height: Height, chain: [Mark], after: Game) -> Bool {
  after.players == before.players
    and seat < before.players
    and house.is_play(before.house.frames, chain, after.house.frames)
    and chain[0] == Mark { height, owner: seat }
    and after.turns_taken == before.turns_taken + 1
    and after.last_chain_end == chain.size - 1
    and after.house.can_erase(chain.size - 1)
    // The card leaves the player's own hand, and what comes off the deck goes there.
    and is_swap(before.hands[seat], before.deck, height, after.hands[seat], after.deck)
    and every other in 0..after.players {
      other == seat or after.hands[other] == before.hands[other]
    }
    and every player in 0..after.players {
      for_chain = if player == seat { chain.size } else { 0 }
      for_tops = if after.turns_taken % after.players == 0 {
        after.house.top_marks(player)
      } else {
        0
      }

      after.scores[player] == before.scores[player] + for_chain + for_tops
    }
}

spec fn is_swap(
  hand: Hand,
  deck: [Card],
  played: Height,
  new_hand: Hand,
  new_deck: [Card],
) -> Bool {
  hand.numbers.find(played) is some(place)
    and new_hand.numbers.last() is some(drawn)
    and new_hand.numbers == hand.numbers.without(place) + [drawn]
    and cards.is_draw(deck, new_hand.erasers - hand.erasers, drawn, new_deck)
}

spec fn is_erase(before: Game, seat: Seat, frame: Size?, chain: [Mark], after: Game) -> Bool {
  after.players == before.players
    and house.is_play(after.house.frames, chain, before.house.frames)
    and (frame else before.last_chain_end) == chain.size - 1
    and after.last_chain_end is none
    and after.turns_taken == before.turns_taken
    and after.scores == before.scores
    and after.deck == before.deck
    // The player gives up one eraser, and the mark's owner gets its card.
    and chain[0].owner < after.players
    and every player in 0..after.players {
      (was, hand) = (before.hands[player], after.hands[player])
      returned = if player == chain[0].owner { [chain[0].height] } else { [] }
      hand.numbers == was.numbers + returned and hand.erasers == was.erasers - Int(player == seat)
    }
}

// Says that two games differ at most in the deck, and in hands other than the viewer's. With no
// viewer, every hand may differ.
pub spec fn look_alike(a: Game, b: Game, viewer: Seat?) -> Bool {
  a.players == b.players
    and a.house == b.house
    and a.scores == b.scores
    and a.turns_taken == b.turns_taken
    and a.last_chain_end == b.last_chain_end
    and every seat in 0..a.players { viewer != seat or a.hands[seat] == b.hands[seat] }
}

// A move sets off the same chain whatever else its player holds, and shows the others nothing of
// what was drawn.
pub proof fn move_hides_the_draw(
  seat: Seat,
  move: Move,
  viewer: Seat?,
  a: Game,
  chain_a: [Mark],
  after_a: Game,
  b: Game,
  chain_b: [Mark],
  after_b: Game,
) {
  require look_alike(a, b, viewer), viewer != seat
  require is_move(a, seat, move, chain_a, after_a), is_move(b, seat, move, chain_b, after_b)
  claim chain_a == chain_b and look_alike(after_a, after_b, viewer)

  if move is :play(_) {
    house.one_play_follows(a.house, after_a.house, chain_a, after_b.house, chain_b)
  } else {
    house.one_play_leads_to(a.house, after_a.house, chain_a, after_b.house, chain_b)
  }
}
