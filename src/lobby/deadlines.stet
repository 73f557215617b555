// What happens when time runs out, for a client's silence, a turn or a pause.
part of lobby

// ## Silence

pub fn Lobby.hear_line(edit self, id: ClientId) {
  @clients.at_to_edit(id).silence = silence.since(Clock.monotonic())
}

// Call this for any input, even part of a line.
pub fn Lobby.hear_input(edit self, id: ClientId) {
  @clients.at_to_edit(id).silence.last_input = Clock.monotonic()
}

// A connection sleeps for this long, so a change that shortens it has to send the client something.
pub fn Lobby.time_left(self, id: ClientId, now: MonotonicTime) -> Duration {
  client = @clients.at(id)
  standing = client.room.map(name => @rooms.at(name).standing(id)) else Standing.no_game
  client.silence.time_left(standing, now)
}

// The client leaves its room at once, so that it can't be dealt into a game on its way out.
pub fn Lobby.dismiss_if_silent(edit self, edit tx: Tx, id: ClientId, now: MonotonicTime) {
  if @time_left(id, now) > 0s { return }
  if @clients.at(id).room is some(room_name) { @leave(edit tx, id, room_name, :cut_off) }
  @dismiss(edit tx, id, "{silence.reason} Goodbye.")
}

// ## Turns and pauses

// Looks for turns and pauses that have run out, once a second until it's canceled.
pub fn watch_deadlines() {
  while tasks.sleep(1s) is :woke {
    now = Clock.monotonic()
    for room_name in shared_state.read(Shared, state => state.overdue_rooms(now)) {
      // Isolated, so that a bug in one game can't end the server.
      tasks.isolated(
        () => shared_state.change(
          Shared,
          (state, tx) => state.enforce_deadlines(edit tx, room_name, now),
        )
      ) catch why {
        Log.line("couldn't play an overdue turn: {why}")
      }
    }
  }
}

// Those where a turn or a pause has run out.
fn Lobby.overdue_rooms(self, now: MonotonicTime) -> List<Name> {
  @rooms.keys_where((_, each) => each.is_overdue(now))
    + @paused_since.keys_where((name, _) => @has_pause_run_out(name, now))
}

fn Lobby.has_pause_run_out(self, room_name: Name, now: MonotonicTime) -> Bool {
  @paused_since.get(room_name) is some(since) and now - since >= room.pause_time
}

// Ends a pause or plays a turn that has run out, and then drops any member whose silence has.
fn Lobby.enforce_deadlines(edit self, edit tx: Tx, room_name: Name, now: MonotonicTime) {
  // The player may have moved, left or come back since the room was found to be overdue.
  has_run_out = @has_pause_run_out(room_name, now)
  edit overdue = @rooms.get_to_edit(room_name) else return
  events = if has_run_out { overdue.stop_waiting() } else { overdue.play_overdue_turn(now) }
  if events.is_empty() { return }
  members = copy overdue.members
  @finish_change(edit tx, room_name, events)

  // This can't wait for the connection of whoever a bot has just replaced, or a new game might come
  // first.
  for member in members { @dismiss_if_silent(edit tx, member.client, now) }
}
