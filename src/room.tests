// Shared by the tests of the parts in room/.

// The members' client ids count up from 0.
fn room_of(names: [Name]) -> Room {
  var room = Room()
  for client, name in names { _ = room.join(Member { client, name }, Clock.monotonic()) }

  room
}
