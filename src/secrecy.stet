// Proves that what a member is told doesn't depend on another's hand or key, or on the deck. Each
// rule here compares two rooms that differ only in those. Nothing calls this code.
import ./board { Ink }
import ./command { Name }
import ./game { Move }
import ./house { Mark, Seat }
import ./room { ClientId, Event, Member, Room }
import ./sitting { Sitting }
import ./view

// Says that two rooms differ at most in cards and keys that this client may not see.
spec fn look_alike(a: Room, b: Room, client: ClientId) -> Bool {
  a.members == b.members
    and a.latest is some(first)
    and b.latest is some(second)
    and first.players == second.players
    and game.look_alike(first.game, second.game, none)
    and every seat: Seat {
      a.has_seat(client, seat) == b.has_seat(client, seat)
        and (not a.has_seat(client, seat) or game.look_alike(first.game, second.game, seat))
        and (not a.has_seat(client, seat) or a.key_at(seat) == b.key_at(seat))
    }
}

// What `rooms` and `look` show.
pub proof fn scene_keeps_secrets(a: Room, b: Room, viewer: Member, room_name: Name, ink: Ink) {
  require a.members.has(viewer), look_alike(a, b, viewer.client)
  claim view.summary(room_name, a) == view.summary(room_name, b)
  claim view.scene(a, viewer.name, ink) == view.scene(b, viewer.name, ink)
  claim view.look(room_name, a, viewer.name, ink) == view.look(room_name, b, viewer.name, ink)
}

// What's sent after each change, including the prompt.
pub proof fn news_keeps_secrets(
  a: Room,
  b: Room,
  viewer: Member,
  room_name: Name,
  events: [Event],
  ink: Ink,
) {
  require a.members.has(viewer), look_alike(a, b, viewer.client)
  claim if view.news(room_name, a, viewer.name, events, ink) returns first
      and view.news(room_name, b, viewer.name, events, ink) returns second {
    first == second
  }

  prove a.key_of(viewer.name) == b.key_of(viewer.name)

  scene_keeps_secrets(a, b, viewer, room_name, ink)
  story_keeps_secrets(a, b, viewer, events, ink)
}

proof fn story_keeps_secrets(a: Room, b: Room, viewer: Member, events: [Event], ink: Ink) {
  require look_alike(a, b, viewer.client)
  claim if view.narrate_all(a, events, ink) returns first
      and view.narrate_all(b, events, ink) returns second {
    identical(first, second)
  }
}

type Outcome = told(List<Event>) | refused_by_room(room.Refusal) | refused_by_game(game.Refusal)

fn try_move(edit here: Room, client: ClientId, move: Move) -> Outcome {
  :told(here.make_move(client, move) catch refusal {
    return match refusal {
      room.Refusal(why) => :refused_by_room(why)
      game.Refusal(why) => :refused_by_game(why)
    }
  })
}

// Trying a move tells a client nothing: it's refused in both rooms for the same reason, or in
// neither.
pub fn refusal_keeps_secrets(
  take a: Room,
  take b: Room,
  client: ClientId,
  move: Move,
) -> ProofOnly<Bool> fails nothing {
  proved require look_alike(a, b, client)
  claim result

  (first, second) = (try_move(edit a, client, move), try_move(edit b, client, move))
  proof_only(first == second or (first is :told(_) and second is :told(_)))
}

// A move that's allowed in both games makes the same events, and leaves them looking alike to
// everyone else. Games with a bot or someone away are left out, since the card that a bot chooses
// depends on its hand.
pub fn move_keeps_secrets(
  take a: Sitting,
  take b: Sitting,
  seat: Seat,
  move: Move,
  viewer: Seat?,
) -> ProofOnly<Bool> fails nothing {
  proved require a.players == b.players and a.is_everyone_playing()
  proved require game.look_alike(a.game, b.game, viewer) and viewer != seat
  claim result

  first = a.make_move(seat, move) catch _ { return proof_only(true) }
  second = b.make_move(seat, move) catch _ { return proof_only(true) }
  proof game.move_hides_the_draw(
    seat,
    move,
    viewer,
    (old a).game,
    chain_in(first[0]),
    a.game,
    (old b).game,
    chain_in(second[0]),
    b.game,
  )
  proof_only(first == second and a.players == b.players and game.look_alike(a.game, b.game, viewer))
}

spec fn chain_in(event: sitting.Event) -> [Mark] {
  match event {
    :played(chain) | :erased(_, chain) => chain
    else => []
  }
}
