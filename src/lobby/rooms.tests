import random
import /test/transcript { ways_back_in }

test "a long list of rooms is cut short" {
  var state = Lobby {}, tx = Tx.for_test()
  for number in 10..33 {
    id = state.connect(edit tx)
    _ = state.type_line(id, "join room{number} ann")
  }

  lines = state.type_line(1, "rooms").lines().map(line => "{line}")
  expect lines.size == 21
  expect lines[0] == "In room10: ann." and lines[20] == "And 3 more."
}

// What `rooms` should say, worked out from all of them.
fn Lobby.slow_list(self) -> Text {
  names = @rooms.keys_where((_, each) => not each.members.is_empty() and each.has_space()).sorted()
  if names.is_empty() {
    return "No room has space. Type join ROOM NAME to make one.\n"
  }

  lines = names.first_items(20).map(name => "{view.summary(name, @rooms.at(name))}\n")
  lines.join("") + if names.size > 20 { "And {names.size - 20} more.\n" } else { "" }
}

test "however rooms fill, empty and pause, the first 20 with members and space are listed" (
  seed: Int,
) {
  set_time_limit(120s)
  var state = Lobby {}, tx = Tx.for_test(), rng = random.new(seed), ways_back = List<Text>()
  asker = state.connect(edit tx)
  _ = state.take_outbox(asker)
  room_count = rng.choice([2, 25, 40]) else 2
  var crowd = List.filled_by(room_count * 4, _ => state.connect(edit tx))
  for _ in 0..500 {
    edit id = crowd[rng.below(crowd.size)]
    line = match rng.below(20) {
      0 => "leave"
      1..=4 => "start"
      5..=6 => rng.choice(ways_back) else "back"
      else => "join {rng.below(room_count)} kid{rng.below(9)}"
    }

    _ = state.refusal_of(id, line)
    outbox = state.take_outbox(id)
    ways_back.append(ways_back_in(outbox.text))
    if outbox.is_last or rng.below(8) == 0 {
      state.disconnect(edit tx, id)
      id = state.connect(edit tx)
    }

    if rng.below(20) == 0 {
      later = Clock.monotonic() + room.pause_time
      for name in state.overdue_rooms(later) { state.enforce_deadlines(edit tx, name, later) }
    }

    expect state.type_line(asker, "rooms") == state.slow_list()
  }
}
