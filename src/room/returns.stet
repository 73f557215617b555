// The two ways to take a seat back: from inside the room, and from outside it.
part of room

// Gives a member who's away their seat back. They need no pass, but one that they give has to be
// their own.
pub fn Room.return_in_room(
  edit self,
  client: ClientId,
  pass: Pass?,
  room_name: Name,
) -> List<Event> {
  claim never panics except [Room.name_of]
  claim before Sitting.take_turn_by_bot(current, seat) { not current.players[seat].is_playing() }
  claim if fails { self == old self }

  // Without a key, a client can only have the seat that was last given to it.
  claim @seat_clients == old @seat_clients and @keys == old @keys and @members == old @members
  claim every other: ClientId {
    every seat: Seat {
      other == client or @has_seat(other, seat) == (old self).has_seat(other, seat)
    }
  }

  name = @name_of(client)
  seat = @current_game()?.seat_kept_for(name)
    else fail if pass is none { Refusal.no_seat } else { Refusal.already_in_room }
  edit current = @latest else panic("a game is on")
  if current.players[seat].is_playing() { fail Refusal.already_seated }
  if pass is some(given) and (given.room != room_name or given.key != @keys[seat]) {
    fail Refusal.no_seat
  }

  [Event.came_back(name)] + in_game(current.restore_seat(seat))
}

// Gives the seat that has this key to a new connection. If the old one is still in the room, it's
// put out, and returned.
pub fn Room.return_from_outside(
  edit self,
  client: ClientId,
  given: Key?,
) -> (ClientId?, List<Event>) {
  require @members.all(other => other.client != client)

  claim never panics
  claim before Sitting.take_turn_by_bot(current, seat) { not current.players[seat].is_playing() }
  claim if fails { self == old self }
  claim @keys == old @keys

  // The key is all that it takes, whoever is in the room and however many have come and gone.
  claim succeeds
    == (given is some(own) and @keys.find(own) is some(seat) and (old self).is_kept(seat))

  // The client gets just the seat that has this key. Whoever had it loses it, and nobody else does.
  claim if succeeds {
    given is some(own) and @keys.find(own) is some(taken) and every other: ClientId {
      every seat: Seat {
        @has_seat(other, seat)
          == if seat == taken { other == client } else { (old self).has_seat(other, seat) }
      }
    }
  }

  seat = @keys.find_where(own => own == given) else fail Refusal.no_seat
  edit current = @latest else fail Refusal.no_seat
  if current.game.is_over() or not current.players[seat].may_return() { fail Refusal.no_seat }

  // allow(slow-guard): a name has at most 16 bytes.
  name = Name(copy current.players[seat].name)
  events = [Event.came_back(name)] + in_game(current.restore_seat(seat))
  replaced = @members.first_where(member => member.name == name)?.client
  @members.retain(member => member.name != name)
  @members.push(Member { client, name })
  @seat_clients = proof_only(@seat_clients.with_item_at(seat, client))
  prove @members.size <= old @members.size + Int(replaced is none)
  prove places_kept(@latest, @members) + Int(replaced is none)
      <= places_kept(old @latest, old @members) by {
    if old @latest is some(before) and @latest is some(after) {
      absent_but_for(seat, before.players, old @members, after.players, @members)
    }
  }

  (replaced, events)
}
