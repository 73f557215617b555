// A lemma for the room's claims, and three rules that follow from those claims.
part of room

// If nobody else has become absent, the count can have grown only by this seat.
proof fn absent_but_for(
  seat: Int,
  before: [Player],
  were_in: List<Member>,
  after: [Player],
  are_in: List<Member>,
) {
  require after.size == before.size
  require every at, player in after {
    at == seat or not is_absent(player, are_in) or is_absent(before[at], were_in)
  }

  claim after.count(player => is_absent(player, are_in))
      - Int(after.get(seat) is some(player) and is_absent(player, are_in))
    <= before.count(player => is_absent(player, were_in))
      - Int(before.get(seat) is some(player) and is_absent(player, were_in))

  if after.size > 0 {
    absent_but_for(seat, before[..after.size - 1], were_in, after[..after.size - 1], are_in)
  }
}

// Nobody plays two seats.
pub proof fn one_seat_each(room: Room, client: ClientId, first: Seat, second: Seat) {
  require room.has_seat(client, first), room.has_seat(client, second)
  claim first == second
}

// Looking a member up by name, as view.stet does, finds their own seat and nobody else's.
pub proof fn name_finds_own_seat(room: Room, member: Member, seat: Seat) {
  require room.members.has(member)
  claim if room.latest is some(current) {
    (current.seat_of(member.name) == seat) == room.has_seat(member.client, seat)
  }
}

// Unless nobody is playing it, a game never waits for a bot, or for someone who is away or has
// left.
pub proof fn waits_only_for_members(room: Room) {
  claim if room.latest is some(current) and current.game.turn() is some(seat) {
    (any member in room.members { room.has_seat(member.client, seat) })
      or (room.is_kept(seat) and every player in current.players { player.status is not :playing })
  }
}
