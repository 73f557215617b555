// Listing, joining and leaving rooms.
part of lobby

const max_rooms_listed = 20

fn Lobby.room_of(self, id: ClientId) -> Name { @clients.at(id).room else fail Refusal.not_in_room }

fn Lobby.list_rooms(self) -> Text {
  count = @open_rooms.size()
  if count == 0 { return "No room has space. Type join ROOM NAME to make one." }

  var lines = @open_rooms.first(max_rooms_listed).map(name => view.summary(name, @rooms.at(name)))
  if count > lines.size { lines.push("And {count - lines.size} more.") }
  lines.join("\n")
}

fn Lobby.join(edit self, edit tx: Tx, member: Member, room_name: Name) {
  if @clients.at(member.client).room is not none { fail room.Refusal.already_in_room }

  // allow(slow-guard): a room has at most four members.
  events = @rooms.get_or_insert(room_name, Room()).join(member, Clock.monotonic())
  @clients.at_to_edit(member.client).room = room_name
  @finish_change(edit tx, room_name, events)
  @show_room(edit tx, member.client, room_name)
}

fn Lobby.leave(edit self, edit tx: Tx, id: ClientId, room_name: Name, how: Parting) {
  events = @rooms.at_to_edit(room_name).leave(id, how)
  @clients.at_to_edit(id).room = none
  @finish_change(edit tx, room_name, events)
}

fn Lobby.show_room(edit self, edit tx: Tx, id: ClientId, room_name: Name) {
  here = @rooms.at(room_name)
  @tell(edit tx, id, view.look(room_name, here, here.name_of(id), @clients.at(id).ink))
}
