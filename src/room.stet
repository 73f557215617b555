// A group of players, and what happens among them. Each change returns the events to tell them
// about.
part room/members, room/returns, room/rules, proofs/room

import rate_limit { Bucket, BucketLimit }
import ./cards { Deck }
import ./command { Name, Pass }
import ./game { Move }
import ./house { Seat }
import ./key { Key }
import ./places { Places }
import ./silence { Standing }
import ./sitting { Player, Sitting }

pub const turn_time: Duration = 90s
pub const pause_time: Duration = 10m

// A person's name can't have a hyphen, so these are never taken.
const bot_names: List<Text> = ["gran-bot", "uncle-bot", "baby-bot"]

pub type ClientId = Int

pub data Member { client: ClientId, name: Name }

pub type Event = joined(Name) | left(Name) | came_back(Name) | in_game(sitting.Event)

pub type Refusal =
  | room_full
  | room_busy
  | name_taken
  | name_has_seat
  | game_in_progress
  | wrong_player_count
  | not_playing
  | away
  | already_in_room
  | already_seated
  | no_seat
  | talking_too_fast

pub type Room {
  pub readonly members: List<Member> = [],
  pub readonly latest: Sitting? = none,  // A game that's over stays here until the next is dealt.
  keys: List<Key> = [],                  // By seat, for each person who was dealt into `latest`.
  turn_began: MonotonicTime? = none,     // This is none during a pause.
  arrivals: Bucket? = none,              // This is none until someone joins.
  pub readonly places: Places = Places(),
  // Who was last given each seat of `latest`.
  seat_clients: ProofOnly<List<ClientId>> = proof_only([]),
}
  // So there's always a place for someone who comes back.
  claim @members.size + places_kept(@latest, @members) <= game.max_players
  claim are_distinct(@members)
  claim @keys.size == @seat_clients.size
  claim if @latest is some(current) { are_people_first(current.players, @seat_clients.size) }
  // Whoever is playing a seat is in the room, under the same name.
  claim if @latest is some(current) { are_present(current.players, @seat_clients, @members) }
  claim if @latest is some(current) and not current.game.is_over() {
    has_no_impostor(current.players, @seat_clients, @members)
  }
  claim if @latest is some(current) { current.waits_for_no_bot() }
  claim every name: Name { not @is_staying(name) or @places.holders.has(name) }
  // No leaving, return or deal refills a place, or changes whose it is.
  claim every method except [join, count_say] { @places == old @places }

pub fn Room.new() -> Room { Room {} }

pub fn Room.is_playing(self) -> Bool { @latest is some(current) and not current.game.is_over() }

// The game that's on, paused or not. A name stands for a seat only in this one, since a newcomer
// may take a player's name once their game is over.
fn Room.current_game(self) -> read Sitting? {
  if @is_playing() { @latest } else { none }
}

pub fn Room.is_paused(self) -> Bool { @latest is some(current) and current.is_paused() }

pub fn Room.name_of(self, client: ClientId) -> Name {
  claim any member in @members { member.client == client and member.name == result }

  @members.first_where(member => member.client == client)?.name else panic("the client is a member")
}

// The key of the seat that a member is playing.
pub fn Room.key_of(self, name: Name) -> Key? {
  claim never panics
  claim result == if @latest?.seat_of(name) is some(seat) { @key_at(seat) } else { none }

  @keys[try @latest?.seat_of(name)]
}

// ## Playing

// Seats the members in the order that they joined, and then the bots. Someone who's alone gets one
// bot without asking.
pub fn Room.start(edit self, bots: Size?, take deck: Deck) -> List<Event> {
  require not @members.is_empty()
  proved require cards.numbers_in(deck) == 60

  claim never panics
  claim before Sitting.take_turn_by_bot(current, seat) { not current.players[seat].is_playing() }

  // Nobody can wipe out a game by starting another.
  claim if (old self).is_playing() { fails and self == old self }
  claim if succeeds {
    every seat, member in @members { @has_seat(member.client, seat) }
  }

  if @is_playing() { fail Refusal.game_in_progress }
  bot_count = bots else max(game.min_players - @members.size, 0)
  if game.PlayerCount.of(@members.size + bot_count) is none { fail Refusal.wrong_player_count }

  var players = @members.map(member => Player { name: member.name, status: :playing })
  for name in bot_names[..bot_count] { players.push(Player { name, status: :bot }) }

  (dealt, events) = sitting.deal(players, deck)
  @latest = dealt
  @keys = @members.map(_ => key.draw())
  @seat_clients = proof_only(@members.map(member => member.client))
  in_game(events)
}

pub fn Room.make_move(edit self, client: ClientId, move: Move) -> List<Event> {
  claim never panics except [Room.name_of]

  // A client can make just the moves that its own seat may, and they use no other person's cards.
  claim succeeds == any seat: Seat {
    (old self).has_seat(client, seat)
      and old @latest is some(before)
      and before.game.allows(seat, move)
  }

  claim if fails { self == old self }
  claim Sitting.make_move.calls.size <= 1
  claim before Sitting.make_move(_, seat, made) {
    (old self).has_seat(client, seat) and made == move
  }

  claim before Sitting.take_turn_by_bot(current, seat) { not current.players[seat].is_playing() }
  claim every other: ClientId {
    every seat: Seat { @has_seat(other, seat) == (old self).has_seat(other, seat) }
  }

  claim every seat: Seat {
    if (old self).has_seat(client, seat) {
      old @latest is some(before)
        and @latest is some(after)
        and sitting.spares_others(before, seat, after)
    }
  }

  name = @name_of(client)
  if @current_game()?.player_named(name)?.status == :away { fail Refusal.away }
  edit current = @latest else fail Refusal.not_playing
  seat = current.seat_of(name) else fail Refusal.not_playing
  in_game(current.make_move(seat, move))
}

fn in_game(events: [sitting.Event]) -> List<Event> { events.map(event => Event.in_game(event)) }

// ## Talking

// Uses up one `say` from this member's place.
pub fn Room.count_say(edit self, client: ClientId, now: MonotonicTime) {
  claim @has_only_talked(old self, client)
  claim if fails { self == old self }

  if not @places.try_say(@name_of(client), now) { fail Refusal.talking_too_fast }
}

// ## The clock

// Call this with the events of each change. Only a new turn or the end of a pause restarts the
// clock, so nobody can gain time by erasing, or by having others come and go.
pub fn Room.keep_time(edit self, events: [Event], now: MonotonicTime) {
  claim self == Room { ..old self, turn_began: @turn_began }

  if @is_paused() {
    @turn_began = none
  } else if @turn_began is none or events.any(event => event is :in_game(:dealt | :played(_))) {
    @turn_began = now
  }
}

pub fn Room.is_overdue(self, now: MonotonicTime) -> Bool {
  @is_playing() and not @is_paused() and @turn_began is some(began) and now - began >= turn_time
}

// Returns no events unless the turn is overdue.
pub fn Room.hurry(edit self, now: MonotonicTime) -> List<Event> {
  claim never panics
  claim if (old self).is_overdue(now) {
    old @latest is some(before)
      and @latest is some(after)
      and before.game.turn() is some(slow)
      and after.game.turns_taken > before.game.turns_taken
      and sitting.spares_others(before, slow, after)
      and not result.is_empty()
  } else {
    self == old self and result.is_empty()
  }

  if @is_overdue(now) and edit @latest is some(current) { in_game(current.time_out()) } else { [] }
}

// Has bots finish the game, if it's paused.
pub fn Room.stop_waiting(edit self) -> List<Event> {
  claim never panics
  claim if (old self).is_paused() {
    not @is_playing()
  } else {
    self == old self and result.is_empty()
  }

  if @is_paused() and edit @latest is some(current) { in_game(current.stop_waiting()) } else { [] }
}

// ## Silence

pub fn Room.standing(self, client: ClientId) -> Standing {
  claim (result is :no_game) == not @is_playing()
  claim every seat: Seat {
    if @is_playing() and @has_seat(client, seat) { result is :playing_or_watching }
  }

  current = @current_game() else return :no_game
  if current.has_bot_for(@name_of(client)) { :lost_seat } else { :playing_or_watching }
}
