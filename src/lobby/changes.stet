// What follows each change to a room.
part of lobby

const max_paused_games = 1000

// Call this with the events of each change to a room, other than talk.
fn Lobby.finish_change(edit self, edit tx: Tx, room_name: Name, take events: List<Event>) {
  now = Clock.monotonic()
  if @is_one_pause_too_many(room_name) {
    events.append(@rooms.at_to_edit(room_name).stop_waiting())
  }

  @update_pause_clock(room_name, now)
  @rooms.at_to_edit(room_name).update_turn_clock(events, now)
  @restart_silences_if_game_ended(room_name, events, now)
  @announce(edit tx, room_name, events)
  @update_directory(room_name)
  @remove_if_deserted(room_name)
}

// Bots finish such a game straight away.
fn Lobby.is_one_pause_too_many(self, room_name: Name) -> Bool {
  @paused_since.size() >= max_paused_games
    and @rooms.at(room_name).is_paused()
    and not @paused_since.has(room_name)
}

fn Lobby.update_pause_clock(edit self, room_name: Name, now: MonotonicTime) {
  if not @rooms.at(room_name).is_paused() {
    @paused_since.remove(room_name)
  } else if not @paused_since.has(room_name) {
    @paused_since.put(room_name, now)
  }
}

// Those who saw the game out get a fresh start. Anyone whom a bot replaced in it goes on counting
// from their last whole line. The game has only just ended, so its names are still its players'.
fn Lobby.restart_silences_if_game_ended(
  edit self,
  room_name: Name,
  events: [Event],
  now: MonotonicTime,
) {
  if not events.any(event => event is :in_game(_)) { return }
  here = @rooms.at(room_name)
  latest = here.latest else panic("the room has a game")
  if not latest.game.is_over() { return }

  for member in here.members {
    edit client = @clients.at_to_edit(member.client)
    start = if latest.has_bot_for(member.name) { client.silence.last_line } else { now }
    client.silence = silence.since(start)
  }
}

// Tells everyone in the room what has just happened.
fn Lobby.announce(edit self, edit tx: Tx, room_name: Name, events: [Event]) {
  here = @rooms.at(room_name)
  for member in here.members {
    edit client = @clients.at_to_edit(member.client)
    client.outbox.add(view.news(room_name, here, member.name, events, client.ink))
    tx.wake_all(output_added.derive(member.client))
  }
}

fn Lobby.update_directory(edit self, room_name: Name) {
  here = @rooms.at(room_name)
  @open_rooms.update(room_name, is_listed: not here.members.is_empty() and here.has_space())
}

fn Lobby.remove_if_deserted(edit self, room_name: Name) {
  here = @rooms.at(room_name)
  if here.members.is_empty() and not here.has_game_on() { @rooms.remove(room_name) }
}
