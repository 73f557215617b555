// The terms that the room's claims are stated in. Some look like the code that they check, and have
// to stay apart from it, so that one slip can't change both.
part of room

// Says that the seat was last given to this client, who is playing it. It doesn't go by
// names, as the code does.
pub spec fn Room.has_seat(self, client: ClientId, seat: Int) -> Bool {
  @latest is some(current)
    and current.players.get(seat) is some(player)
    and player.is_playing()
    and @seat_clients.get(seat) == client
}

pub spec fn Room.key_at(self, seat: Int) -> Key? { @keys.get(seat) }

// Says that the seat is in a game that's on, and its player may still take it back.
spec fn Room.is_kept(self, seat: Int) -> Bool {
  @latest is some(current)
    and not current.game.is_over()
    and current.players.get(seat) is some(player)
    and player.status is not :bot
    and player.returns < 5
}

// Counts those who are away from a game that's on, and aren't in the room.
spec fn places_kept(latest: Sitting?, members: [Member]) -> Size {
  current = latest else return 0
  if current.game.is_over() { return 0 }
  current.players.count(player => is_absent(player, members))
}

// Says that this person is in the room, or is away from its game and may come back.
spec fn Room.is_staying(self, name: Name) -> Bool {
  @members.any(member => member.name == name)
    or (@has_game_on()
      and @latest is some(current)
      and any player in current.players { player.name == name and player.status is :away })
}

// Says that nothing differs but what's left in this client's place.
pub spec fn Room.has_only_talked(self, before: Room, client: ClientId) -> Bool {
  self == Room { ..before, places: @places }
    and @places.holders == before.places.holders
    and every at, holder in @places.holders {
      @places.allowances[at] == before.places.allowances[at]
        or any member in @members { member.client == client and holder == member.name }
    }
}

spec fn are_distinct(members: [Member]) -> Bool {
  every later in 0..members.size {
    every at in 0..later {
      members[at].client != members[later].client and members[at].name != members[later].name
    }
  }
}

spec fn are_present(players: [Player], clients: [ClientId], members: [Member]) -> Bool {
  every seat, player in players {
    not player.is_playing() or any member in members {
      clients.get(seat) == member.client and member.name == player.name
    }
  }
}

// The first seats were dealt to people with different names, and the rest to bots.
spec fn are_people_first(players: [Player], people: Int) -> Bool {
  people <= players.size and every later, player in players {
    if later < people {
      Name.of(player.name) is not none
        and every seat in 0..later { players[seat].name != player.name }
    } else {
      player.status is :bot
    }
  }
}

// A member who has a player's name is that player, even while they're away.
spec fn has_no_impostor(players: [Player], clients: [ClientId], members: [Member]) -> Bool {
  every seat, player in players {
    player.status is :bot or every member in members {
      member.name != player.name or clients.get(seat) == member.client
    }
  }
}
