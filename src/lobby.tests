import random

fn Lobby.type_line(edit self, id: ClientId, line: Str) -> Text {
  var tx = Tx.for_test()
  @run(edit tx, id, command.parse(line))
  @take_outbox(id).text
}

test "a long list of rooms is cut short" {
  var state = Lobby {}, tx = Tx.for_test()
  for number in 10..33 {
    id = state.connect(edit tx)
    _ = state.type_line(id, "join room{number} ann")
  }

  lines = state.type_line(1, "rooms").lines().map(line => "{line}")
  expect lines.size == 21
  expect lines[0] == "In room10: ann." and lines[20] == "And 3 more."
}

// Mostly moves, so that games get to their ends.
fn random_line(edit rng: random.Rng) -> Text {
  match rng.below(500) {
    0 => "leave"
    1..=20 => "join room{rng.below(2)} kid{rng.below(5)}"
    21..=30 => "start {rng.below(4)}"
    31..=35 => "look"
    36..=50 => "erase"
    51..=90 => "erase {1 + rng.below(8)}"
    else => "play {21 + rng.below(60)}"
  }
}

// The only hand that a client may be shown: the one at the seat which they still play.
fn Lobby.own_hand(self, id: ClientId) -> List<Int>? {
  here = @rooms.at(try @clients.at(id).room)
  current = try here.latest
  name = here.name_of(id)
  seat = try current.players.find_where(player => player.name == name and not player.is_bot)
  current.game.hand(seat).numbers.sorted()
}

test "whatever a crowd types, nothing panics and nobody is shown another's hand" {
  var state = Lobby {}, tx = Tx.for_test(), rng = random.new(each(1, 2, 3)), endings_seen = 0
  var ids = List.filled_by(6, _ => state.connect(edit tx))
  for _ in 0..10_000 {
    at = rng.below(ids.size)
    match rng.below(500) {
      0 => {
        state.disconnect(edit tx, ids[at])
        ids[at] = state.connect(edit tx)
      }
      1..=4 => state.hurry(edit tx, "room0", Clock.monotonic() + room.turn_time)
      else => state.run(edit tx, ids[at], command.parse(random_line(edit rng))) catch Refused(_) {}
    }

    for id in ids {
      output = state.take_outbox(id).text
      endings_seen += output.count("Game over")
      for line in output.lines() {
        shown = line.strip_prefix("Your hand:") else continue
        expect state.own_hand(id) == shown.words().filter_map(word => word.to_int())
      }
    }
  }

  expect endings_seen > 0

  for id in ids { state.disconnect(edit tx, id) }
  expect state.clients.is_empty() and state.rooms.is_empty()
}
