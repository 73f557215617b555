// What's announced keeps secrets. A random game is played. It's then played again for each client,
// with the cards that this client hasn't seen moved around. All that the client is sent has to be
// the same, word for word.
import random
import ../cards { Card, Deck }
import ../helpers { seeded_deck }

// The first few are dealt in, in the order of their ids. The others may come and watch.
const client_count = 6

type Step = typed(ClientId, Text) | out_of_time

// `sent` has what each client was sent, in the order of their ids.
data Record { step: Step, was_refused: Bool, sent: List<Text> }

// Does what `start` does, but with a chosen deck.
fn lobby_dealt(take deck: Deck, people: Size, bots: Size) -> Lobby {
  var state = Lobby {}, tx = Tx.for_test()
  for _ in 0..client_count { _ = state.connect(edit tx) }
  for id in 1..=people { _ = state.type_line(id, "join den kid{id}") }

  events = state.rooms.at_to_edit("den").start(bots, deck)
  state.finish_change(edit tx, "den", events)
  state
}

fn Lobby.take_step(edit self, step: Step) -> Record {
  var tx = Tx.for_test(), was_refused = false
  match step {
    :typed(id, line) => @run(edit tx, id, command.parse(line)) catch Refused(refused) {
      was_refused = true
      @tell(edit tx, id, refused.reason)
    }
    :out_of_time => @enforce_deadlines(edit tx, "den", Clock.monotonic() + room.turn_time)
  }

  Record { step, was_refused, sent: List.filled_by(client_count, at => @take_masked(at + 1)) }
}

// Each deal has new keys, so this writes KEY for the client's own. Anyone else's is left to show.
fn Lobby.take_masked(edit self, id: ClientId) -> Text {
  text = @take_outbox(id).text
  own = @rooms.get("den")?.key_of("kid{id}") else return text
  text.replace("back den {own.spell()}\n", "back den KEY\n")
}

fn Lobby.random_step(self, edit rng: random.Rng) -> Step {
  id = 1 + rng.below(client_count)
  hand = @own_hand(id) else [21]
  :typed(id, match rng.below(200) {
    0..=1 => return :out_of_time
    2..=3 => "leave"
    4..=13 => "join den kid{id}"
    14..=43 =>
      rng.choice(["look", "rooms", "start", "color on", "color off", "rules", "help"]) else "look"
    44..=53 => "erase"
    54..=73 => "erase {1 + rng.below(4)}"
    74..=113 => "play {21 + rng.below(60)}"
    else => "play {hand[rng.below(hand.size)]}"
  })
}

// Stops at a random point, or at the game's end. Also returns the numbers that each client has
// held.
fn random_game(take state: Lobby, edit rng: random.Rng) -> (List<Record>, List<Set<Int>>) {
  var records = List<Record>(), held = List.filled(client_count, Set<Int>())
  var step = Step.typed(1, "look")
  for _ in 0..10 + rng.below(400) {
    records.push(state.take_step(step))
    for at in 0..client_count { held[at].extend(state.own_hand(at + 1) else []) }
    if state.rooms.get("den")?.has_game_on() != true { break }
    step = state.random_step(edit rng)
  }

  // Then everyone tries every card that they don't hold, to see if a refusal says where it is.
  for id in 1..=client_count {
    hand = state.own_hand(id) else []
    for height in cards.shortest..=cards.tallest {
      if not hand.has(height) { records.push(state.take_step(:typed(id, "play {height}"))) }
    }
  }

  (records, held)
}

// Just the moves that were announced: a name and a card, or for an eraser, a name and then a frame.
fn Record.moves(self) -> List<(Text, Text)> {
  @sent.join("").lines().filter_map(line => match line.words().list() {
    [name, "plays", "an", ..] => some(("{name}", "eraser"))
    [name, "plays", card, ..] => some(("{name}", "{card}"))
    ["frame", frame, _, "comes", "off", ..] => some(("frame", "{frame}"))
    else => none
  })
}

// Shuffles the numbers that aren't in `seen`, and buries each eraser unless it goes to one of the
// `open` seats.
fn disguised(
  deck: Deck,
  players: Int,
  seen: Set<Int>,
  open: Set<Int>,
  edit rng: random.Rng,
) -> Deck {
  var unseen = deck.filter(card => card is :number(height) and not seen.has(height))
  rng.shuffle(edit unseen)

  var drawn = List<Card>(), buried = List<Card>()
  for card in deck.reversed() {
    draws = cards.numbers_in(drawn)
    turn = draws - game.hand_size * players
    seat = if turn < 0 { draws / game.hand_size } else { (turn + turn / players) % players }
    match card {
      :eraser if not open.has(seat) => buried.push(card)
      :number(height) if not seen.has(height) => drawn.push(unseen.remove(0))
      else => drawn.push(card)
    }
  }

  buried + drawn.reversed()
}

test "nothing that a client is sent depends on a card that it hasn't seen" (seed: Int) {
  var rng = random.new(seed)
  players = 2 + rng.below(3)
  bots = if rng.below(2) == 0 { 0 } else { rng.below(players) }
  deck = seeded_deck(seed)
  (records, held) = random_game(lobby_dealt(deck, players - bots, bots), edit rng)
  moves = records.flat_map(record => record.moves())
  names =
    List.filled_by(players - bots, seat => "kid{seat + 1}") + ["gran-bot", "uncle-bot", "baby-bot"]

  for viewer in 0..client_count {
    seen = held[viewer].union(Set.of(moves.filter_map(((_, card)) => card.to_int())))
    var open = Set<Int>()
    for seat in 0..players {
      is_own = seat == viewer and viewer < players - bots
      if is_own or moves.has((names[seat], "eraser")) { open.add(seat) }
    }

    var twin = lobby_dealt(disguised(deck, players, seen, open, edit rng), players - bots, bots)
    var have_bots_moved = bots > 0
    for record in records {
      // Someone else's guess at a card might be right in this game.
      if record.was_refused and record.step is :typed(id, _) and id != viewer + 1 { continue }
      if record.step is :out_of_time | :typed(_, "leave") { have_bots_moved = true }

      again = twin.take_step(record.step)

      // A bot that holds other cards may fairly choose another move.
      if have_bots_moved and again.moves() != record.moves() { break }
      expect again.sent[viewer] == record.sent[viewer]
    }
  }
}

// The test above deals its own decks, so this one covers the real `start`.
test "a deal tells each player only their own hand and key" {
  var openings = Set<Text>(), hands = Set<List<Int>?>()
  for _ in 0..30 {
    var state = Lobby {}, tx = Tx.for_test()
    for _ in 0..client_count { _ = state.connect(edit tx) }
    for id in 1..=3 { _ = state.type_line(id, "join den kid{id}") }

    var sent = state.take_step(:typed(2, "start 1")).sent
    for seat in 0..3 {
      hand = (state.rooms.at("den").latest else panic("a game was dealt")).game.hand(seat)
      numbers = hand.numbers.sorted().map(height => "{height}").join(" ")
      sent[seat] = sent[seat].replace("Your hand: {numbers}{" eraser".repeat(hand.erasers)}\n", "")
    }

    openings.add(sent.join("|"))
    hands.add(state.own_hand(1))
  }

  expect openings.size == 1 and hands.size == 30
}
