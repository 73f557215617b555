test "a room takes four players, with different names" {
  var room = room_of(["ann", "bob", "cy", "di"])
  expect room.join(Member { client: 4, name: "ed" }, Clock.monotonic()) fails :room_full
  expect room.leave(1, :for_good) == [:left("bob")]
  expect room.join(Member { client: 4, name: "ann" }, Clock.monotonic()) fails :name_taken
  expect room.join(Member { client: 4, name: "bob" }, Clock.monotonic()) == [:joined("bob")]
}

test "a room takes 30 arrivals at once, and then five a second" {
  var room = room_of(["ann"])
  began = Clock.monotonic()
  visitor = Member { client: 1, name: "bob" }
  for _ in 1..30 {
    // A refusal isn't an arrival.
    expect room.join(Member { client: 2, name: "ann" }, began) fails :name_taken
    _ = room.join(visitor, began)
    _ = room.leave(1, :for_good)
  }

  expect room.join(visitor, began + 199ms) fails :room_busy
  expect room.join(visitor, began + 200ms) == [:joined("bob")]
}
