import random
import /test/transcript { ways_back_in }

// A longest `say`, in words of one size. An escape grows the most, since it's shown as three bytes,
// and words of 10 or 19 of them need the most lines.
fn tirade(edit rng: random.Rng) -> Text {
  letter = if rng.below(4) == 0 { "x" } else { "\u{1b}" }
  word = letter.repeat(rng.choice([1, 10, 19, 252, 1 + rng.below(60)]) else 1)
  "say {"{word} ".repeat(252).first_bytes(252)}"
}

// A heckler gets in by any key that they've been told, or else under any name.
fn Lobby.heckling(self, id: ClientId, ways_back: [Text], say: Str, edit rng: random.Rng) -> Text? {
  match rng.below(20) {
    _ if @clients.at(id).room is not none and rng.below(4) > 0 => say
    0..=4 => try rng.choice(ways_back.last_items(3))
    5..=14 => "join den {rng.below(6).zero_pad(command.max_name_size)}"
    15 => "start"
    else => "leave"
  }
}

test "a listener who's far behind gets all the lines of a say, or none" {
  var state = Lobby {}, tx = Tx.for_test()
  (ann, bob) = (state.connect(edit tx), state.connect(edit tx))
  for id in [bob, ann] { _ = state.type_line(id, "join den kid{id}") }
  _ = state.take_outbox(bob)

  space_left = each(100, 295, 296)
  waiting = "x".repeat((64 << 10) - space_left - 1)
  state.tell(edit tx, bob, waiting)
  said = state.type_line(ann, "say {"x".repeat(248)}")
  expect said.lines().size == 4 and said.size == 296
  expect state.take_outbox(bob).text == "{waiting}\n{if space_left == 296 { said } else { "" }}"
}

// Then she has over a minute of each turn left, and the server's sends never wait for her.
test "whatever others say, someone who reads 2 KB a second is never 30 seconds behind" (seed: Int) {
  set_time_limit(120s)
  var state = Lobby {}, tx = Tx.for_test(), rng = random.new(seed)
  var ways_back = List<Text>(), unread = 0
  ann = state.connect(edit tx)
  _ = state.type_line(ann, "join den ann")
  var crowd = List.filled_by(1 + rng.below(5), _ => state.connect(edit tx))
  say = tirade(edit rng)
  hang_up_odds = rng.choice([10, 100, 10_000]) else 10
  for _ in 0..180 {
    for _ in 0..20 {
      edit id = crowd[rng.below(crowd.size)]
      if state.heckling(id, ways_back, say, edit rng) is some(line) {
        _ = state.refusal_of(id, line)
      }

      outbox = state.take_outbox(id)
      ways_back.append(ways_back_in(outbox.text))
      if outbox.is_last or rng.below(hang_up_odds) == 0 {
        state.disconnect(edit tx, id)
        id = state.connect(edit tx)
      }
    }

    unread += state.take_outbox(ann).text.size
    expect unread < 30 * 2000
    _ = tasks.sleep(1s)
    unread = max(unread - 2000, 0)
  }
}
