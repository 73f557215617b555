// The members' client ids count up from 0.
fn room_of(names: [Name]) -> Room {
  var room = Room()
  for client, name in names { _ = room.join(Member { client, name }) }

  room
}

test "a room takes four players, with different names" {
  var room = room_of(["ann", "bob", "cy", "di"])
  expect room.join(Member { client: 4, name: "ed" }) fails :room_full
  expect room.leave(1) == [:left("bob")]
  expect room.join(Member { client: 4, name: "ann" }) fails :name_taken
  expect room.join(Member { client: 4, name: "bob" }) == [:joined("bob")]
}
