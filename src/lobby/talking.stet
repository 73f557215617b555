// Passes on what a member says to the rest of their room.
part of lobby

// This changes only an allowance, so it isn't announced, and no clock is touched.
fn Lobby.pass_on_talk(edit self, edit tx: Tx, id: ClientId, words: Str, now: MonotonicTime) {
  claim identical(self, Lobby { ..old self, clients: @clients, rooms: @rooms })
  claim every name: Name {
    @rooms.get(name) == (old self).rooms.get(name)
      or (succeeds
        and (old self).clients.get(id)?.room == name
        and @rooms.get(name) is some(after)
        and (old self).rooms.get(name) is some(before)
        and after.has_only_talked(before, id))
  }

  claim if fails { identical(@clients, old @clients) }
  claim succeeds == (not words.is_empty() and (old self).may_talk(id, now))

  // Nobody outside the speaker's room hears it, and the name on it is the speaker's own.
  claim every other: ClientId {
    (old self).members_with(id).any(member => member.client == other)
      or @clients.get(other) == (old self).clients.get(other)
  }

  claim before talk.lines_heard(name, said) {
    said == words and (old self).members_with(id).has(Member { client: id, name })
  }

  claim before Outbox.add_talk(_, lines) { last talk.lines_heard returned lines }
  claim never uses Outbox.add
  claim never uses Outbox.close

  edit here = @rooms.at_to_edit(@room_of(id))
  if words.is_empty() { fail Refusal.nothing_to_say }
  here.count_talk(id, now)

  heard = talk.lines_heard(here.name_of(id), words)
  for member in here.members {
    @clients.at_to_edit(member.client).outbox.add_talk(heard)
    tx.wake_all(output_added.derive(member.client))
  }
}

// Says that the client is in a room, and its place there has a `say` left.
spec fn Lobby.may_talk(self, id: ClientId, now: MonotonicTime) -> Bool {
  room_name = @clients.get(id)?.room else return false
  here = @rooms.get(room_name) else return false
  here.members.any(member => member.client == id and here.places.may_talk(member.name, now))
}

// The members of the room that a client is in.
spec fn Lobby.members_with(self, id: ClientId) -> [Member] {
  room_name = @clients.get(id)?.room else return []
  @rooms.get(room_name)?.members else []
}
