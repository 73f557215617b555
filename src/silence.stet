// How long a client may go without typing.

pub const limit: Duration = 30m
pub const reason = "You've been silent for too long."

// What a client has to do with the game that's on in its room. A bot replaces someone who's away,
// as well as someone who has lost the seat for good.
pub type Standing = no_game | playing_or_watching | replaced_by_bot

// `last_input` also counts part of a line. A fresh start counts as a line.
pub data Silence { last_line: MonotonicTime, last_input: MonotonicTime }

pub fn since(start: MonotonicTime) -> Silence { Silence { last_line: start, last_input: start } }

// The client is to be disconnected once this is zero or less.
pub fn Silence.time_left(self, standing: Standing, now: MonotonicTime) -> Duration {
  match standing {
    :no_game => limit - (now - @last_input)
    :replaced_by_bot => limit - (now - @last_line)
    :playing_or_watching => forever
  }
}
