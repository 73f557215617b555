import ../helpers { sample_deck }

test "a game needs two to four players, and someone who's alone gets a bot" {
  var room = room_of(["ann"])
  expect room.start(each(0, 4, 1 << 56), sample_deck()) fails :wrong_player_count
  _ = room.start(none, sample_deck())
  expect room.latest?.players.size == 2
  expect room.start(none, sample_deck()) fails :game_in_progress
}

test "a latecomer can't move, or take the name of a player who left" {
  var room = room_of(["ann", "bob"])
  expect room.make_move(0, :play(30)) fails :not_playing
  _ = room.start(none, sample_deck())
  expect room.leave(1, :for_good) == [:left("bob"), :in_game(:handed_over(1))]
  expect room.join(Member { client: 2, name: "bob" }, Clock.monotonic()) fails :name_taken

  _ = room.join(Member { client: 2, name: "cy" }, Clock.monotonic())
  expect room.make_move(2, :play(30)) fails :not_playing
  expect room.leave(2, :for_good) == [:left("cy")]
}

test "seats go by who is in the room at each deal, whoever had a name before" {
  var room = room_of(["ann", "bob"])
  _ = room.start(none, sample_deck())
  _ = room.join(Member { client: 2, name: "cy" }, Clock.monotonic())
  _ = room.leave(0, :for_good)
  _ = room.leave(1, :for_good)
  _ = room.join(Member { client: 3, name: "ann" }, Clock.monotonic())
  expect room.make_move(3, :play(30)) fails :not_playing

  _ = room.start(none, sample_deck())
  expect room.make_move(3, :play(30)) fails :not_your_turn
  expect room.make_move(2, :play(30)) succeeds
}
