// Takes a `back` to the room that decides it, and moves the client if it's allowed.
part of lobby

fn Lobby.return_in_room(edit self, edit tx: Tx, id: ClientId, room_name: Name, pass: Pass?) {
  events = @rooms.at_to_edit(room_name).return_in_room(id, pass, room_name)
  @finish_change(edit tx, room_name, events)
}

// With no such room to ask, the refusal is the one that a wrong key gets.
fn Lobby.return_from_outside(edit self, edit tx: Tx, id: ClientId, pass: Pass?) {
  room_name = pass?.room else fail room.Refusal.no_seat
  edit there = @rooms.get_to_edit(room_name) else fail room.Refusal.no_seat

  // allow(slow-guard): a room has at most four members.
  (replaced, events) = there.return_from_outside(id, pass?.key)
  if replaced is some(old_id) {
    @clients.at_to_edit(old_id).room = none
    @dismiss(edit tx, old_id, "You've come back on another connection. Goodbye.")
  }

  @clients.at_to_edit(id).room = room_name
  @finish_change(edit tx, room_name, events)
}
