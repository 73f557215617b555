import /test/transcript { key_in }

// Someone starts a game alone, and hangs up. Returns their key.
fn Lobby.pause_game_in(edit self, room_name: Str) -> Text {
  var tx = Tx.for_test()
  id = @connect(edit tx)
  _ = @type_line(id, "join {room_name} ann")
  dealt = @type_line(id, "start")
  @disconnect(edit tx, id)
  key_in(dealt)
}

test "a thousand games can be paused, and bots finish any more" {
  var state = Lobby {}, tx = Tx.for_test()
  keys = List.filled_by(1001, at => state.pause_game_in("room{at}"))
  expect state.rooms.size() == 1000 and not state.rooms.has("room1000")

  // A game that's paused already isn't one more, whatever happens in its room.
  (ann, bob) = (state.connect(edit tx), state.connect(edit tx))
  expect state.type_line(bob, "join room0 bob").ends_with("Paused until a player is back.\n")
  expect state.type_line(ann, "back room0 {keys[0]}").contains("\nann is back.\n")

  is_place_taken = each(true, false)
  if is_place_taken { _ = state.pause_game_in("den") }
  state.disconnect(edit tx, ann)
  heard = state.take_outbox(bob).text
  expect heard.contains("Paused") != is_place_taken
    and heard.contains("Game over") == is_place_taken
}

test "a silent player is out of the room as soon as the seat is lost, before anyone can deal again" {
  var state = Lobby {}, tx = Tx.for_test()
  (ann, bob) = (state.connect(edit tx), state.connect(edit tx))
  _ = state.type_line(ann, "join den ann")
  _ = tasks.sleep(29m)

  // With no room for another pause, her game ends as she loses the seat.
  for at in 0..max_paused_games { _ = state.pause_game_in("room{at}") }
  _ = state.type_line(ann, "start")
  _ = state.type_line(bob, "join den bob")
  for _ in 0..2 {
    _ = tasks.sleep(90s)
    state.enforce_deadlines(edit tx, "den", Clock.monotonic())
  }

  expect state.type_line(bob, "start").contains("A new game begins: bob (red), gran-bot (blue).")
  outbox = state.take_outbox(ann)
  expect outbox.text.ends_with("to play again.\nYou've been silent for too long. Goodbye.\n")
  expect outbox.is_last
}
