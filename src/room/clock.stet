// The time that a turn and a pause may take.
part of room

pub const turn_time: Duration = 90s
pub const pause_time: Duration = 10m

// Call this with the events of each change. Only a new turn or the end of a pause restarts the
// clock, so nobody can gain time by erasing, or by having others come and go.
pub fn Room.update_turn_clock(edit self, events: [Event], now: MonotonicTime) {
  claim self == Room { ..old self, turn_began: @turn_began }

  if @is_paused() {
    @turn_began = none
  } else if @turn_began is none or events.any(event => event is :in_game(:dealt | :played(_))) {
    @turn_began = now
  }
}

pub fn Room.is_overdue(self, now: MonotonicTime) -> Bool {
  @has_game_on() and not @is_paused() and @turn_began is some(began) and now - began >= turn_time
}

// Returns no events unless the turn is overdue.
pub fn Room.play_overdue_turn(edit self, now: MonotonicTime) -> List<Event> {
  claim never panics
  claim if (old self).is_overdue(now) {
    old @latest is some(before)
      and @latest is some(after)
      and before.game.turn() is some(slow)
      and after.game.turns_taken > before.game.turns_taken
      and sitting.spares_others(before, slow, after)
      and not result.is_empty()
  } else {
    self == old self and result.is_empty()
  }

  if @is_overdue(now) and edit @latest is some(current) { in_game(current.time_out()) } else { [] }
}

// Has bots finish the game, if it's paused.
pub fn Room.stop_waiting(edit self) -> List<Event> {
  claim never panics
  claim if (old self).is_paused() {
    not @has_game_on()
  } else {
    self == old self and result.is_empty()
  }

  if @is_paused() and edit @latest is some(current) { in_game(current.stop_waiting()) } else { [] }
}
