// A group of players, and what happens among them. Each change returns the events to tell them
// about.
part room/members, room/returns, room/play, room/clock, room/rules, proofs/room

import rate_limit { Bucket, BucketLimit }
import ./cards { Deck }
import ./command { Name, Pass }
import ./game { Move }
import ./house { Seat }
import ./key { Key }
import ./silence { Standing }
import ./sitting { Player, Sitting }
import ./talk { Places }

pub type ClientId = Int

pub data Member { client: ClientId, name: Name }

pub type Event = joined(Name) | left(Name) | came_back(Name) | in_game(sitting.Event)

pub type Refusal =
  | room_full
  | room_busy
  | name_taken
  | name_has_seat
  | game_in_progress
  | wrong_player_count
  | not_playing
  | away
  | already_in_room
  | already_seated
  | no_seat
  | talking_too_fast

pub type Room {
  pub readonly members: List<Member> = [],
  pub readonly latest: Sitting? = none,  // A game that's over stays here until the next is dealt.
  keys: List<Key> = [],                  // By seat, for each person who was dealt into `latest`.
  turn_began: MonotonicTime? = none,     // This is none during a pause.
  arrivals: Bucket? = none,              // This is none until someone joins.
  pub readonly places: Places = Places(),
  // Who was last given each seat of `latest`.
  seat_clients: ProofOnly<List<ClientId>> = proof_only([]),
}
  // So there's always a place for someone who comes back.
  claim @members.size + places_kept(@latest, @members) <= game.max_players
  claim are_distinct(@members)
  claim @keys.size == @seat_clients.size
  claim if @latest is some(current) { are_people_first(current.players, @seat_clients.size) }
  // Whoever is playing a seat is in the room, under the same name.
  claim if @latest is some(current) { are_present(current.players, @seat_clients, @members) }
  claim if @latest is some(current) and not current.game.is_over() {
    has_no_impostor(current.players, @seat_clients, @members)
  }
  claim if @latest is some(current) { current.is_settled() }
  claim every name: Name { not @is_staying(name) or @places.holders.has(name) }
  // No leaving, return or deal refills a place, or changes whose it is.
  claim every method except [join, count_talk] { @places == old @places }

pub fn Room.new() -> Room { Room {} }

pub fn Room.has_game_on(self) -> Bool { @latest is some(current) and not current.game.is_over() }

// The game that's on, paused or not. Ask this whether a name has a seat, and not `latest`, since a
// newcomer may take the name of a player who has left once that game is over.
fn Room.current_game(self) -> read Sitting? {
  if @has_game_on() { @latest } else { none }
}

pub fn Room.is_paused(self) -> Bool { @latest is some(current) and current.is_paused() }

pub fn Room.name_of(self, client: ClientId) -> Name {
  claim any member in @members { member.client == client and member.name == result }

  @members.first_where(member => member.client == client)?.name else panic("the client is a member")
}

// The key of the seat that a member is playing.
pub fn Room.key_of(self, name: Name) -> Key? {
  claim never panics
  claim result == if @latest?.seat_of(name) is some(seat) { @key_at(seat) } else { none }

  @keys[try @latest?.seat_of(name)]
}

// Says which rule of silence a member is under.
pub fn Room.standing(self, client: ClientId) -> Standing {
  claim (result is :no_game) == not @has_game_on()
  claim every seat: Seat {
    if @has_game_on() and @has_seat(client, seat) { result is :playing_or_watching }
  }

  current = @current_game() else return :no_game
  if current.has_bot_for(@name_of(client)) { :replaced_by_bot } else { :playing_or_watching }
}

// Uses up one `say` from this member's place.
pub fn Room.count_talk(edit self, client: ClientId, now: MonotonicTime) {
  claim @has_only_talked(old self, client)
  claim if fails { self == old self }

  if not @places.try_talk(@name_of(client), now) { fail Refusal.talking_too_fast }
}
