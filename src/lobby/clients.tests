// Nothing that others do can fill a client's outbox.
import random
import ../sitting

const longest_name = "d".repeat(command.max_name_size)

// Anything that a crowd might type. Its moves are mostly allowed, so that its games go quickly.
fn Lobby.pestering(self, id: ClientId, edit rng: random.Rng) -> Text {
  hand = @own_hand(id) else [21]
  match rng.below(6) {
    0 => "join den {id.zero_pad(command.max_name_size)}"
    1 => "leave"
    2 => rng.choice(["start", "start 1", "start 2", "erase", "look", "rooms", "quit"]) else "look"
    3 => random_line(edit rng)
    else => "play {hand[rng.below(hand.size)]}"
  }
}

// Each player is cut off and comes back as often as they may. The one to move opens the new
// connection first, so that no bot takes the turn.
fn Lobby.use_up_returns(edit self, edit players: [ClientId]) {
  var tx = Tx.for_test()
  here = copy @rooms.at(longest_name)
  for edit id in players {
    name = here.name_of(id)
    own = here.key_of(name) else panic("a player has a key")
    for _ in 0..sitting.max_returns {
      if here.latest?.seat_of(name) != here.latest?.game.turn() { @disconnect(edit tx, id) }
      id = @connect(edit tx)
      _ = @type_line(id, "back {longest_name} {own.spell()}")
    }
  }
}

// The listener gives a client a minute to take its output. Nothing here slows the crowd down, since
// it can always open more connections.
test "whatever others do in a minute, it doesn't overflow a member's outbox" (seed: Int) {
  set_time_limit(120s)
  var state = Lobby {}, tx = Tx.for_test(), rng = random.new(seed)
  ann = state.connect(edit tx)
  var crowd = List.filled_by(1 + rng.below(5), _ => state.connect(edit tx))
  if rng.below(2) == 0 {
    for id in crowd.first_items(3) { _ = state.type_line(id, "join den kid{id}") }
    _ = state.type_line(crowd[0], "start")
  }

  _ = state.type_line(ann, "color on")
  _ = state.type_line(ann, "join den ann")

  // Those who have stayed may sit a game out, while the others come and go.
  stayers = rng.below(crowd.size)
  for _ in 0..600 {
    for _ in 0..20 {
      at = rng.below(crowd.size)
      line = state.pestering(crowd[at], edit rng)
      if at < stayers and line is "leave" | "quit" { continue }
      state.run(edit tx, crowd[at], command.parse(line)) catch Refused(_) {}
      if state.take_outbox(crowd[at]).is_last {
        state.disconnect(edit tx, crowd[at])
        crowd[at] = state.connect(edit tx)
      }
    }

    _ = tasks.sleep(100ms)
  }

  expect not state.take_outbox(ann).is_last
}

// They rush through a game, and save their returns for its last round, when the drawing is largest.
// They use those of the next game too, and then the room's arrivals.
test "players who keep coming back don't overflow a member's outbox in a minute" (seed: Int) {
  set_time_limit(120s)
  var state = Lobby {}, tx = Tx.for_test(), rng = random.new(seed)
  var players = List.filled_by(3, _ => state.connect(edit tx))
  for id in players {
    _ = state.type_line(id, "join {longest_name} {id.zero_pad(16)}")
  }

  _ = state.type_line(players[0], "start 1")
  ann = state.connect(edit tx)
  _ = state.type_line(ann, "color on")
  _ = state.type_line(ann, "join {longest_name} ann")

  // Her outbox may be full of talk already.
  for _ in 0..each(0, 300) {
    state.clients.at_to_edit(ann).outbox.add_talk("x".repeat(275))
  }

  while state.rooms.at(longest_name).latest?.game.turn() is some(seat) {
    if state.rooms.at(longest_name).latest?.game.turns_taken == 30 {
      state.use_up_returns(edit players)
    }

    hand = state.own_hand(players[seat]) else panic("that player has a seat")
    _ = state.type_line(players[seat], "play {hand[rng.below(hand.size)]}")
  }

  _ = state.type_line(players[0], "start")
  state.use_up_returns(edit players)
  for id in players { _ = state.type_line(id, "leave") }
  for _ in 0..600 {
    loop {
      state.run(edit tx, players[0], :join(longest_name, longest_name)) catch Refused(_) { break }
      _ = state.type_line(players[0], "leave")
    }

    _ = tasks.sleep(100ms)
  }

  heard = state.take_outbox(ann)
  expect not heard.is_last and heard.text.count(" is back.") == 30
}
