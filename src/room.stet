// A group of players, and what happens among them. Each change returns the events to tell them
// about.
import ./cards { Deck }
import ./command { Name }
import ./game { Move }
import ./sitting { Player, Sitting }

pub const turn_time: Duration = 90s

// A person's name can't have a hyphen, so these are never taken.
const bot_names: List<Text> = ["gran-bot", "uncle-bot", "baby-bot"]

pub type ClientId = Int

pub data Member { client: ClientId, name: Name }

pub type Event = joined(Name) | left(Name) | in_game(sitting.Event)

pub type Refusal = room_full | name_taken | game_in_progress | wrong_player_count | not_playing

pub type Room {
  pub readonly members: List<Member> = [],
  pub readonly latest: Sitting? = none,  // A game that's over stays here until the next is dealt.
  turn_began: MonotonicTime? = none,
}
  claim @members.size <= game.max_players

pub fn Room.new() -> Room { Room {} }

pub fn Room.is_playing(self) -> Bool { @latest is some(current) and not current.game.is_over() }

pub fn Room.name_of(self, client: ClientId) -> Name {
  @members.first_where(member => member.client == client)?.name else panic("the client is a member")
}

// ## Coming and going

pub fn Room.has_space(self) -> Bool { @members.size < game.max_players }

// A player who has left keeps their name until the game ends, since a bot plays under it.
fn Room.is_taken(self, name: Name) -> Bool {
  if @members.any(member => member.name == name) { return true }
  @is_playing() and @latest is some(current) and current.players.any(player => player.name == name)
}

// Someone who joins during a game watches it.
pub fn Room.join(edit self, member: Member) -> List<Event> {
  if not @has_space() { fail Refusal.room_full }
  if @is_taken(member.name) { fail Refusal.name_taken }
  @members.push(member)
  [:joined(member.name)]
}

pub fn Room.leave(edit self, client: ClientId) -> List<Event> {
  name = @name_of(client)
  @members.retain(member => member.client != client)
  var events: List<Event> = [:left(name)]
  if edit @latest is some(current) and current.seat_of(name) is some(seat) {
    events.append(in_game(current.hand_over(seat)))
  }

  events
}

// ## Playing

// Seats the members in the order that they joined, and then the bots. Someone who's alone gets one
// bot without asking.
pub fn Room.start(edit self, bots: Size?, take deck: Deck) -> List<Event> {
  require not @members.is_empty()

  // Nobody can wipe out a game by starting another.
  claim if (old self).is_playing() { fails and self == old self }

  if @is_playing() { fail Refusal.game_in_progress }
  bot_count = bots else max(game.min_players - @members.size, 0)
  if game.PlayerCount.of(@members.size + bot_count) is none { fail Refusal.wrong_player_count }

  var players = @members.map(member => Player { name: member.name, is_bot: false })
  for name in bot_names[..bot_count] { players.push(Player { name, is_bot: true }) }

  (dealt, events) = sitting.deal(players, deck)
  @latest = dealt
  in_game(events)
}

pub fn Room.make_move(edit self, client: ClientId, move: Move) -> List<Event> {
  name = @name_of(client)
  edit current = @latest else fail Refusal.not_playing
  seat = current.seat_of(name) else fail Refusal.not_playing
  in_game(current.make_move(seat, move))
}

fn in_game(events: [sitting.Event]) -> List<Event> { events.map(event => Event.in_game(event)) }

// ## The clock

// Call this with the events of each change. Only a new turn restarts the clock, so nobody can gain
// time by erasing, or by having others come and go.
pub fn Room.keep_time(edit self, events: [Event], now: MonotonicTime) {
  if events.any(event => event is :in_game(:dealt | :played(_))) { @turn_began = now }
}

pub fn Room.is_overdue(self, now: MonotonicTime) -> Bool {
  @is_playing() and @turn_began is some(began) and now - began >= turn_time
}

// Returns no events unless the turn is overdue.
pub fn Room.hurry(edit self, now: MonotonicTime) -> List<Event> {
  if @is_overdue(now) and edit @latest is some(current) { in_game(current.time_out()) } else { [] }
}
