import ../helpers { sample_deck }

test "only a new turn restarts the clock" {
  var room = room_of(["ann", "bob", "cy"])
  began = Clock.monotonic()
  room.update_turn_clock(room.start(none, sample_deck()), began)
  room.update_turn_clock(room.make_move(0, :play(50)), began + 10s)

  room.update_turn_clock(room.make_move(1, :erase(none)), began + 20s)
  room.update_turn_clock(room.leave(2, :for_good), began + 30s)
  room.update_turn_clock(room.join(Member { client: 3, name: "di" }, began + 40s), began + 40s)
  expect room.play_overdue_turn(began + 100s - 1ms).is_empty()
  expect room.play_overdue_turn(began + 100s).has(:in_game(:out_of_time(1)))
}
