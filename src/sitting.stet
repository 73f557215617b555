// One game together with the people and bots who sit at it.
import ./bot
import ./cards { Deck }
import ./game { Game, Move }
import ./house { Chain, Seat }

pub const max_returns = 5

// A bot plays for someone who's away, until they're back. A seat that's a bot's stays a bot's.
pub type Status = playing | away | bot

pub data Player { name: Text, status: Status, missed_last_turn: Bool = false, returns: Size = 0 }

pub fn Player.is_playing(self) -> Bool { @status is :playing }

pub fn Player.may_return(self) -> Bool { @status is not :bot and @returns < max_returns }

// Returns the event that says whether they can come back.
fn Player.stop_playing(edit self, seat: Seat) -> Event {
  @status = if @may_return() { :away } else { :bot }
  if @status is :away { :went_away(seat) } else { :handed_over(seat) }
}

// Everyone in the room is told of these, so none of them holds a card that's still secret.
pub type Event =
  | dealt
  | out_of_time(Seat)
  | went_away(Seat)
  | handed_over(Seat)
  | played(Chain)
  | erased(seat: Seat, chain: Chain)
  | round_ended(round: Int, top_marks: List<Size>)

pub type Sitting { pub readonly players: List<Player>, pub readonly game: Game }
  claim @players.size == @game.players
  // No seat is taken back more than five times, and whoever is away can still take theirs.
  claim every player in @players { player.returns + Int(player.status is :away) <= 5 }

pub fn deal(take players: List<Player>, take deck: Deck) -> (Sitting, List<Event>) {
  require game.min_players <= players.size <= game.max_players
  proved require every player in players { player.returns == 0 }

  claim result.0.players == old players and result.0.is_settled()

  var sitting = Sitting { game: Game(players.size, deck), players }
  events = [Event.dealt] + sitting.move_bots()
  (sitting, events)
}

// The seat that the person with this name is playing.
pub fn Sitting.seat_of(self, name: Str) -> Seat? {
  @players.find_where(player => player.name == name and player.is_playing())
}

// The seat that's theirs, whether they're playing it or away.
pub fn Sitting.seat_kept_for(self, name: Str) -> Seat? {
  @players.find_where(player => player.name == name and player.status is not :bot)
}

// Whoever was dealt in under this name, even if they've since left.
pub fn Sitting.player_named(self, name: Str) -> read Player? {
  @players.first_where(player => player.name == name)
}

// Says that this person was dealt in, and is now away or has lost the seat for good.
pub fn Sitting.has_bot_for(self, name: Str) -> Bool {
  @player_named(name) is some(player) and not player.is_playing()
}

pub fn Sitting.is_paused(self) -> Bool {
  not @game.is_over() and not @players.any(player => player.is_playing())
}

// A game waits for someone who's away only if that holds up nobody who's playing.
fn Sitting.waits_for(self, seat: Seat) -> Bool {
  match @players[seat].status {
    :playing => true
    :away => @is_paused()
    :bot => false
  }
}

pub fn Sitting.make_move(edit self, seat: Seat, move: Move) -> List<Event> {
  claim never panics
  claim succeeds == (old @game).allows(seat, move)
  claim if fails { self == old self } else { @is_settled() }
  claim spares_others(old self, seat, self)
  claim if succeeds { @players[seat].status == (old @players)[seat].status }
  claim if succeeds and @is_everyone_playing() { tells_move(old @game, seat, move, result, @game) }

  events = @apply(seat, move)
  @players[seat].missed_last_turn = false
  events + @move_bots()
}

// A bot plays the turn for someone who has run out of time. If they missed their last turn too,
// they stop playing.
pub fn Sitting.time_out(edit self) -> List<Event> {
  proved require not @game.is_over()

  claim never panics
  claim @game.turns_taken > old @game.turns_taken and @is_settled()
  claim (old @game).turn() is some(slow)
    and spares_others(old self, slow, self)
    and @players[slow].status
      == if (old @players)[slow].missed_last_turn {
        status_on_going((old @players)[slow])
      } else {
        (old @players)[slow].status
      }

  seat = @game.turn() else panic("a game that's over has no clock")
  var events: List<Event> = [:out_of_time(seat)]
  if @players[seat].missed_last_turn { events.push(@players[seat].stop_playing(seat)) }

  @players[seat].missed_last_turn = true
  events.append(@take_turn_by_bot(seat))
  events + @move_bots()
}

// Has a bot play for someone whose connection has ended.
pub fn Sitting.step_away(edit self, seat: Seat) -> List<Event> {
  proved require seat < @players.size

  claim never panics
  claim spares_others(old self, seat, self) and @is_settled()
  claim @players[seat].status == status_on_going((old @players)[seat])

  event = @players[seat].stop_playing(seat)
  if @game.is_over() { return [] }
  [event] + @move_bots()
}

// Gives a seat to a bot for the rest of the game.
pub fn Sitting.hand_over(edit self, seat: Seat) -> List<Event> {
  proved require seat < @players.size

  claim never panics
  claim spares_others(old self, seat, self) and @players[seat].status is :bot and @is_settled()

  @players[seat].status = :bot
  if @game.is_over() { return [] }
  [Event.handed_over(seat)] + @move_bots()
}

// Gives a person their seat as it now stands. A return of either kind, in the room or from outside
// it, ends here and is counted.
pub fn Sitting.restore_seat(edit self, seat: Seat) -> List<Event> {
  proved require seat < @players.size and @players[seat].may_return()

  claim never panics
  claim spares_others(old self, seat, self) and @players[seat].is_playing() and @is_settled()
  claim @players[seat].returns == (old @players)[seat].returns + 1
  claim not @players[seat].missed_last_turn and keeps_cards(old @game, seat, @game)

  @players[seat].status = :playing
  @players[seat].missed_last_turn = false
  @players[seat].returns += 1
  @move_bots()
}

// Gives the seats of all who are away to bots.
pub fn Sitting.stop_waiting(edit self) -> List<Event> {
  proved require @is_paused()

  claim never panics
  claim @game.is_over() and @players.size == old @players.size
  claim every seat, player in @players {
    player.status is :bot and player.name == (old @players)[seat].name
  }

  var events = List<Event>()
  for seat in 0..@game.players {
    if @players[seat].status is not :away { continue }
    @players[seat].status = :bot
    events.push(:handed_over(seat))
  }

  events + @move_bots()
}

fn Sitting.move_bots(edit self) -> List<Event> {
  claim terminates
  claim @is_settled() and @game.turns_taken >= old @game.turns_taken
  claim @players == old @players
  claim if (old self).is_settled() { self == old self and result.is_empty() }
  claim every seat, player in @players {
    not player.is_playing() or keeps_cards(old @game, seat, @game)
  }

  var events = List<Event>()
  while @game.turn() is some(seat) and not @waits_for(seat) {
    decreases @game.rounds() * @game.players - @game.turns_taken

    events.append(@take_turn_by_bot(seat))
  }

  events
}

fn Sitting.take_turn_by_bot(edit self, seat: Seat) -> List<Event> {
  proved require @game.turn() == seat

  // So every move that a bot chooses is allowed.
  claim never panics
  claim terminates
  claim @game.turns_taken == old @game.turns_taken + 1 and @players == old @players
  claim every other in 0..@players.size { other == seat or keeps_cards(old @game, other, @game) }

  var events = List<Event>()
  loop {
    invariant @game.turns_taken == old @game.turns_taken and @players == old @players

    decreases @game.hand(seat).erasers

    move = bot.choose(@game.house, seat, @game.hand(seat))
    events.append(@apply(seat, move) catch _ { panic("a bot only chooses moves that are allowed") })
    if move is :play(_) { return events }
  }
}

fn Sitting.apply(edit self, seat: Seat, move: Move) -> List<Event> {
  claim if succeeds { tells_move(old @game, seat, move, result, @game) }

  chain = @game.make_move(seat, move)
  if move is :erase(_) { return [:erased(seat, chain)] }
  if not @game.is_between_rounds() { return [:played(chain)] }

  top_marks = @game.seats().map(owner => @game.house.top_marks(owner))
  [:played(chain), :round_ended(@game.rounds_played(), top_marks)]
}

// ## The rules, as the claims state them

// Says that bots have made every move that's theirs to make, as they have between calls. So the
// game is over, or waits for someone who's playing, or for someone who's away while nobody is
// playing.
pub spec fn Sitting.is_settled(self) -> Bool {
  @game.turn() is not some(seat)
    or @players[seat].status is :playing
    or (@players[seat].status is :away
      and every player in @players { player.status is not :playing })
}

pub spec fn Sitting.is_everyone_playing(self) -> Bool {
  every player in @players { player.is_playing() }
}

// A seat is kept for its player until they've taken it back five times.
pub spec fn status_on_going(player: Player) -> Status {
  if player.status is :bot or player.returns >= 5 { :bot } else { :away }
}

// Says that the events give this move's whole chain, and the top marks if it ended a round.
pub spec fn tells_move(before: Game, seat: Seat, move: Move, events: [Event], after: Game) -> Bool {
  ends_round = move is :play(_) and after.turns_taken % after.players == 0
  events.size == 1 + Int(ends_round)
    and match (move, events[0]) {
      (:play(_), :played(chain)) => game.is_move(before, seat, move, chain, after)
      (:erase(_), :erased(by, chain)) =>
        by == seat and game.is_move(before, seat, move, chain, after)
      else => false
    }
    and (not ends_round or tells_round(events[1], after))
}

spec fn tells_round(event: Event, after: Game) -> Bool {
  event is :round_ended(round, top_marks)
    and round * after.players == after.turns_taken
    and top_marks.size == after.players
    and every owner, count in top_marks { count == after.house.top_marks(owner) }
}

// Everyone keeps their name, and apart from `seat`, nobody loses their seat or has a card played.
pub spec fn spares_others(before: Sitting, seat: Seat, after: Sitting) -> Bool {
  after.players.size == before.players.size and every other, player in before.players {
    after.players[other].name == player.name
      and (other == seat or after.players[other] == player)
      and (other == seat or not player.is_playing() or keeps_cards(before.game, other, after.game))
  }
}

// The hand may have grown, since anyone's eraser can return a card to it.
spec fn keeps_cards(before: Game, seat: Seat, after: Game) -> Bool {
  seat < before.players
    and seat < after.players
    and before.hand(seat).numbers.is_prefix_of(after.hand(seat).numbers)
    and before.hand(seat).erasers == after.hand(seat).erasers
}
