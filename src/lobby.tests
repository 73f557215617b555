import random
import /test/transcript { hands_in }

// ## Helpers, which the tests of the parts in lobby/ share

// Returns all that the client has been sent.
fn Lobby.type_line(edit self, id: ClientId, line: Str) -> Text {
  var tx = Tx.for_test()
  @run(edit tx, id, command.parse(line))
  @take_outbox(id).text
}

// Runs the line, and returns the reason if it's refused.
fn Lobby.refusal_of(edit self, id: ClientId, line: Str) -> Text? {
  var tx = Tx.for_test()
  @run(edit tx, id, command.parse(line) catch _ { panic("that's a command") }) catch refused {
    return refused.reason
  }

  none
}

// For scenes, which can't see inside the lobby.
pub fn members_of(state: Lobby, room_name: Name) -> List<Member> {
  state.rooms.at(room_name).members
}

// The only hand that a client may be shown: the one at the seat which they still play.
fn Lobby.own_hand(self, id: ClientId) -> List<Int>? {
  here = @rooms.at(try @clients.at(id).room)
  current = try here.latest
  name = here.name_of(id)
  seat = try current.players.find_where(player => player.name == name and player.status is :playing)
  current.game.hand(seat).numbers.sorted()
}

// Mostly moves, so that games get to their ends.
fn random_line(edit rng: random.Rng) -> Text {
  match rng.below(500) {
    0 => "leave"
    1..=20 => "join room{rng.below(2)} kid{rng.below(5)}"
    21..=30 => "start {rng.below(4)}"
    31..=35 => "look"
    36..=50 => "erase"
    51..=90 => "erase {1 + rng.below(8)}"
    else => "play {21 + rng.below(60)}"
  }
}

// ## The whole lobby

test "whatever a crowd types, nothing panics and nobody is shown another's hand" {
  var state = Lobby {}, tx = Tx.for_test(), rng = random.new(each(1, 2, 3)), endings_seen = 0
  var ids = List.filled_by(6, _ => state.connect(edit tx))
  for _ in 0..10_000 {
    at = rng.below(ids.size)
    match rng.below(500) {
      0 => {
        state.disconnect(edit tx, ids[at])
        ids[at] = state.connect(edit tx)
      }
      1..=4 => state.enforce_deadlines(edit tx, "room0", Clock.monotonic() + room.turn_time)
      else => state.run(edit tx, ids[at], command.parse(random_line(edit rng))) catch Refused(_) {}
    }

    // Each client is a member of just the room that it's said to be in.
    members = state.rooms.keys()
      .flat_map(name => state.rooms.at(name).members.map(member => (member.client, name)))
    expect members.sorted()
      == ids.filter_map(id => state.clients.at(id).room.map(name => (id, name))).sorted()

    for id in ids {
      output = state.take_outbox(id).text
      endings_seen += output.count("Game over")
      for shown in hands_in(output) { expect state.own_hand(id) == shown }
    }
  }

  expect endings_seen > 0

  for id in ids { state.disconnect(edit tx, id) }
  later = Clock.monotonic() + room.pause_time
  for name in state.overdue_rooms(later) { state.enforce_deadlines(edit tx, name, later) }
  expect state.clients.is_empty() and state.rooms.is_empty() and state.paused_since.is_empty()
}
