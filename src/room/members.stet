// Who is in a room: joining, leaving, and the places that are kept for those who are away.
part of room

// Every member is told who comes and goes. This keeps a minute of that to a third of an outbox,
// however many connections it comes from. One connection can't reach it, at the pace of its lines.
const arrival_rate = BucketLimit { n: 5, per: 1s, burst: 30 }

pub type Parting = for_good | cut_off

pub fn Room.has_space(self) -> Bool { @names_with_places().size < game.max_players }

// Everyone who has a place: the members, and those who are away from the game and out of the room.
fn Room.names_with_places(self) -> List<Text> {
  claim result.size == @members.size + places_kept(@latest, @members)
  claim every name: Name { not @is_staying(name) or result.has(name) }

  var names = @members.map(member => Text(member.name))
  if @current_game() is some(current) {
    absent = current.players.filter(player => is_absent(player, @members))
    names.append(absent.map(player => player.name))
  }

  names
}

fn is_absent(player: Player, members: [Member]) -> Bool {
  player.status is :away and not members.any(member => member.name == player.name)
}

// Someone who joins during a game watches it.
pub fn Room.join(edit self, member: Member, now: MonotonicTime) -> List<Event> {
  require @members.all(other => other.client != member.client)

  claim @members == if succeeds { old @members + [member] } else { old @members }
  claim @latest == old @latest and @seat_clients == old @seat_clients and @keys == old @keys

  // Whoever could take a seat back is told so, whatever else is in the way, and nobody else is.
  claim (fails :name_has_seat) == any seat: Seat {
    @is_kept(seat) and @latest?.players.get(seat)?.name == member.name
  }

  // A newcomer refills no place, and doesn't get that of anyone who is here or may come back.
  claim @places.allowances == old @places.allowances
  claim every at, holder in old @places.holders {
    if holder is some(name) and (old self).is_staying(name) {
      @places.holders[at] == name and (fails or member.name != name)
    }
  }

  namesake = @current_game()?.player_named(member.name)
  if namesake is some(player) and player.may_return() { fail Refusal.name_has_seat }
  if not @has_space() { fail Refusal.room_full }

  // A player who has left keeps their name until the game ends, since a bot plays under it.
  if namesake is not none or @members.any(other => other.name == member.name) {
    fail Refusal.name_taken
  }

  var arrivals = @arrivals else Bucket.full(arrival_rate, now)
  if arrivals.try_take(arrival_rate, now) is :wait(_) { fail Refusal.room_busy }
  @arrivals = arrivals
  @places.assign(member.name, @names_with_places())
  @members.push(member)
  [:joined(member.name)]
}

// Someone who is cut off keeps their seat to come back to.
pub fn Room.leave(edit self, client: ClientId, how: Parting) -> List<Event> {
  claim never panics except [Room.name_of]
  claim @members == (old @members).filter(member => member.client != client)
  claim before Sitting.take_turn_by_bot(current, seat) { not current.players[seat].is_playing() }
  claim @seat_clients == old @seat_clients and @keys == old @keys
  claim every other: ClientId {
    every seat: Seat {
      @has_seat(other, seat) == (other != client and (old self).has_seat(other, seat))
    }
  }

  // Nobody's going costs another their way back, unless the game ends. Only a player's can do that.
  claim every seat: Seat {
    if @has_game_on() and @seat_clients.get(seat) != client {
      @is_kept(seat) == (old self).is_kept(seat)
    }
  }

  claim if (old self).has_game_on() and not @seat_clients.has(client) { @latest == old @latest }

  // A player's own way back is closed just by leaving for good.
  claim every seat: Seat {
    if @has_game_on() and (old self).has_seat(client, seat) {
      @is_kept(seat) == (how is :cut_off and (old self).is_kept(seat))
    }
  }

  name = @name_of(client)
  @members.retain(member => member.client != client)
  var events: List<Event> = [:left(name)]
  if edit @latest is some(current) and current.seat_kept_for(name) is some(seat) {
    if how is :for_good {
      events.append(in_game(current.hand_over(seat)))
    } else if current.players[seat].is_playing() {
      events.append(in_game(current.step_away(seat)))
    }
  }

  prove @members.size < old @members.size
  prove places_kept(@latest, @members) <= places_kept(old @latest, old @members) + 1 by {
    if old @latest is some(before) and @latest is some(after) {
      absent_but_for(
        before.seat_kept_for(name) else -1,
        before.players,
        old @members,
        after.players,
        @members,
      )
    }
  }

  events
}
