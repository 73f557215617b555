// A crowd comes, goes, dozes and tries every key that was ever given, in one room. A model of the
// rules follows who has each seat. It takes only the turn and the cards from the real game.
import random
import /test/transcript { hands_in, key_in }

// `client` is none while its player is out of the room.
data ModelSeat {
  name: Text,
  key: Text,
  client: ClientId?,
  is_away: Bool = false,
  is_lost: Bool = false,
  misses: Int = 0,
  returns: Int = 0,
}

// `name` is whoever had it last. Each `say` takes three seconds to regain, and `owed` adds those
// up.
data ModelPlace { name: Text = "", owed: Duration = 0s }

type Model {
  places: List<ModelPlace> = [],
  present: List<(ClientId, Text)> = [],  // In the order of joining.
  seats: List<ModelSeat> = [],           // Of the people in the game that's on.
  keys_given: List<Text> = [],
  turn_ends: MonotonicTime? = none,
  pause_ends: MonotonicTime? = none,
}

fn ModelSeat.is_playing(self) -> Bool { not @is_away and not @is_lost }

fn ModelSeat.stop(edit self) {
  if @returns == 5 { @is_lost = true } else { @is_away = true }
}

fn Model.is_present(self, id: ClientId) -> Bool { @present.any(((other, _)) => other == id) }

fn Model.places_taken(self) -> Int {
  @present.size + @seats.count(seat => seat.client is none and not seat.is_lost)
}

fn Model.join(edit self, id: ClientId, name: Str) {
  if @places_taken() == 0 { @places = List.filled(4, ModelPlace {}) }
  kept = @present.map(((_, other)) => other)
    + @seats.filter(seat => not seat.is_lost).map(seat => seat.name)
  at = @places.find_where(place => place.name == name)
    else @places.find_where(place => not kept.has(place.name))
    else panic("a fifth person got in")
  @places[at].name = name
  @present.push((id, name))
}

fn Model.part(edit self, id: ClientId, is_for_good: Bool) {
  @present.retain(((other, _)) => other != id)
  edit seat = @seats.first_where(seat => seat.client == id) else return
  seat.client = none
  if is_for_good { seat.is_lost = true } else { seat.stop() }
}

// Returns the reason for a refusal.
fn Model.back(edit self, id: ClientId, given: Str?) -> Text? {
  own = @seats.find_where(seat => seat.client == id and not seat.is_lost)
  if own is some(at) and @seats[at].is_playing() { return "you already have your seat" }
  if own is none and given is not none and @is_present(id) {
    return "you're already in a room. Type leave first"
  }

  wanted = if given is some(key) { @seats.find_where(seat => seat.key == key) } else { own }
  no_seat = "there's no seat to go back to"
  edit seat = @seats[wanted else return no_seat]
  if seat.is_lost or seat.returns == 5 or (own is not none and own != wanted) { return no_seat }

  if own is none {
    @present.retain(((other, _)) => seat.client != other)
    @present.push((id, seat.name))
  }

  seat = ModelSeat { name: seat.name, key: seat.key, client: id, returns: seat.returns + 1 }
  none
}

fn Lobby.game_on(self) -> game.Game? {
  current = try @rooms.get("den")?.latest
  if current.game.is_over() { none } else { current.game }
}

fn Model.deal(edit self, edit state: Lobby) {
  @seats.clear()
  for (id, name) in @present {
    key = key_in(state.take_outbox(id).text.lines()[1])
    expect not @keys_given.has(key)
    @keys_given.push(key)
    @seats.push(ModelSeat { name, key, client: id })
  }
}

// Does what the server's clock would, after a wait.
fn Model.pass_time(edit self, edit state: Lobby, time: Duration) {
  var tx = Tx.for_test()
  _ = tasks.sleep(time)
  for edit place in @places { place.owed = max(place.owed - time, 0s) }

  now = Clock.monotonic()
  is_late = @turn_ends is some(end) and now >= end
  is_abandoned = @pause_ends is some(end) and now >= end
  expect state.overdue_rooms(now).size == Int(is_late or is_abandoned)

  if is_late {
    edit slow = @seats[state.game_on()?.turn() else panic("a game is on")]
    slow.misses += 1
    if slow.misses == 2 { slow.stop() }
  }

  state.enforce_deadlines(edit tx, "den", now)
  if is_abandoned { expect state.game_on() is none }
}

fn Model.act(edit self, edit state: Lobby, id: ClientId, edit rng: random.Rng) {
  match rng.below(40) {
    0 => {
      _ = state.refusal_of(id, rng.choice(["leave", "quit"]) else "leave")
      @part(id, is_for_good: true)
    }
    1..=8 if not @is_present(id) => {
      name = "kid{rng.below(6)}"
      refusal = state.refusal_of(id, "join den {name}")
      has_seat = @seats.any(seat => seat.name == name and not seat.is_lost and seat.returns < 5)
      expect (refusal == "that name has a seat there. Type back ROOM KEY, or join another room")
        == has_seat
      expect (refusal == "that room already has 4 players")
        == (@places_taken() == 4 and not has_seat)
      if refusal is none { @join(id, name) }
    }
    9..=10 => if state.refusal_of(id, "start {rng.below(2)}") is none {
      expect @seats.is_empty()
      @deal(edit state)
    }
    11..=13 => expect state.refusal_of(id, "back") == @back(id, none)
    14..=20 => {
      given = rng.choice(@keys_given.last_items(5)) else "0123456789"
      expect state.refusal_of(id, "back den {given}") == @back(id, given)
    }
    21..=24 => @pass_time(edit state, rng.choice([1s, 47s, 91s, 91s, 241s]) else 1s)
    else => @play(edit state, id)
  }
}

// Tries a card of the player whose turn it is.
fn Model.play(edit self, edit state: Lobby, id: ClientId) {
  played = state.game_on() else return
  turn = played.turn() else return
  refusal = state.refusal_of(id, "play {played.hand(turn).numbers[0]}")
  expect (refusal is none) == (@seats[turn].client == id and @seats[turn].is_playing())
  expect (refusal == "a bot has your seat. Type back")
    == @seats.any(seat => seat.client == id and seat.is_away and not seat.is_lost)
  if refusal is none { @seats[turn].misses = 0 }
}

// Checks whom the game waits for, and starts the clocks.
fn Model.settle(edit self, played: game.Game?, has_turn_changed: Bool) {
  turn = played?.turn() else {
    (@seats, @turn_ends, @pause_ends) = ([], none, none)
    return
  }

  if @seats.any(seat => seat.is_playing()) {
    expect @seats[turn].is_playing()
    if has_turn_changed or @turn_ends is none { @turn_ends = Clock.monotonic() + 90s }
    @pause_ends = none
  } else {
    expect not @seats[turn].is_lost
    @pause_ends = @pause_ends else Clock.monotonic() + 10m
    @turn_ends = none
  }
}

fn Model.check_output(self, played: game.Game?, id: ClientId, output: Str) {
  expect not @keys_given.any(key => output.contains(key))
  for shown in hands_in(output) {
    seat = @seats.find_where(seat => seat.client == id and seat.is_playing())
      else panic("a hand was shown to someone with no seat")
    expect played?.hand(seat).numbers.sorted() == shown
  }
}

// Returns the reason for a refusal.
fn Model.say(edit self, name: Text?) -> Text? {
  edit own = @places.first_where(place => place.name == name)
    else return "you aren't in a room. Type join ROOM NAME"
  if own.owed + 3s > 30s { return "you're talking too fast. Try again in a moment" }
  own.owed += 3s
  none
}

// Call this when every outbox is empty. The model's clocks don't change, so one that talking had
// restarted would be found out later.
fn Model.check_talk(edit self, edit state: Lobby, speaker: ClientId, ids: [ClientId]) {
  name = @present.first_where(((id, _)) => id == speaker)?.1
  refusal = @say(name)
  expect state.refusal_of(speaker, "say Back soon") == refusal
  heard = if name is some(own) and refusal is none { "{own} says: Back soon\n" } else { "" }
  for id in ids {
    expect state.take_outbox(id).text == if @is_present(id) { heard } else { "" }
  }
}

test "however a crowd comes, goes and talks, seats, keys, places and clocks follow the rules" (
  seed: Int,
) {
  set_time_limit(120s)
  var state = Lobby {}, tx = Tx.for_test(), rng = random.new(seed), model = Model {}
  var ids = List.filled_by(2 + rng.below(5), _ => state.connect(edit tx)), closed = Set<ClientId>()
  for _ in 0..1000 {
    turns_before = state.game_on()?.turns_taken
    edit actor = ids[rng.below(ids.size)]
    if closed.has(actor) or rng.below(10) == 0 {
      state.disconnect(edit tx, actor)
      model.part(actor, is_for_good: false)
      actor = state.connect(edit tx)
    } else {
      model.act(edit state, actor, edit rng)
    }

    played = state.game_on()
    model.settle(played, played?.turns_taken != turns_before)
    for id in ids {
      outbox = state.take_outbox(id)
      model.check_output(played, id, outbox.text)
      if outbox.is_last { closed.add(id) }
      if outbox.text.ends_with("silent for too long. Goodbye.\n") {
        model.part(id, is_for_good: false)
      }
    }

    open = ids.filter(id => not closed.has(id))
    if rng.choice(open) is some(speaker) { model.check_talk(edit state, speaker, open) }

    members = state.rooms.get("den")?.members else []
    expect members.map(member => (member.client, "{member.name}")) == model.present
    expect state.rooms.has("den") == not (model.present.is_empty() and model.seats.is_empty())
  }
}
