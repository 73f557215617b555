// Dealing a game, and the members' moves in it.
part of room

// A person's name can't have a hyphen, so these are never taken.
const bot_names: List<Text> = ["gran-bot", "uncle-bot", "baby-bot"]

// Seats the members in the order that they joined, and then the bots. Someone who's alone gets one
// bot without asking.
pub fn Room.start(edit self, bots: Size?, take deck: Deck) -> List<Event> {
  require not @members.is_empty()
  proved require cards.numbers_in(deck) == 60

  claim never panics
  claim before Sitting.take_turn_by_bot(current, seat) { not current.players[seat].is_playing() }

  // Nobody can wipe out a game by starting another.
  claim if (old self).has_game_on() { fails and self == old self }
  claim if succeeds {
    every seat, member in @members { @has_seat(member.client, seat) }
  }

  if @has_game_on() { fail Refusal.game_in_progress }
  bot_count = bots else max(game.min_players - @members.size, 0)
  if game.PlayerCount.of(@members.size + bot_count) is none { fail Refusal.wrong_player_count }

  var players = @members.map(member => Player { name: member.name, status: :playing })
  for name in bot_names[..bot_count] { players.push(Player { name, status: :bot }) }

  (dealt, events) = sitting.deal(players, deck)
  @latest = dealt
  @keys = @members.map(_ => key.draw())
  @seat_clients = proof_only(@members.map(member => member.client))
  in_game(events)
}

pub fn Room.make_move(edit self, client: ClientId, move: Move) -> List<Event> {
  claim never panics except [Room.name_of]

  // A client can make just the moves that its own seat may, and they use no other person's cards.
  claim succeeds == any seat: Seat {
    (old self).has_seat(client, seat)
      and old @latest is some(before)
      and before.game.allows(seat, move)
  }

  claim if fails { self == old self }
  claim Sitting.make_move.calls.size <= 1
  claim before Sitting.make_move(_, seat, made) {
    (old self).has_seat(client, seat) and made == move
  }

  claim before Sitting.take_turn_by_bot(current, seat) { not current.players[seat].is_playing() }
  claim every other: ClientId {
    every seat: Seat { @has_seat(other, seat) == (old self).has_seat(other, seat) }
  }

  claim every seat: Seat {
    if (old self).has_seat(client, seat) {
      old @latest is some(before)
        and @latest is some(after)
        and sitting.spares_others(before, seat, after)
    }
  }

  name = @name_of(client)
  if @current_game()?.player_named(name)?.status == :away { fail Refusal.away }
  edit current = @latest else fail Refusal.not_playing
  seat = current.seat_of(name) else fail Refusal.not_playing
  in_game(current.make_move(seat, move))
}

fn in_game(events: [sitting.Event]) -> List<Event> { events.map(event => Event.in_game(event)) }
