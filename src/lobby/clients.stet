// A client's arrival, its output and its going.
part of lobby

pub fn Lobby.connect(edit self, edit tx: Tx) -> ClientId {
  @last_id += 1
  @clients.put(@last_id, Client { silence: silence.since(Clock.monotonic()) })
  @tell(edit tx, @last_id, welcome)
  @last_id
}

pub fn Lobby.disconnect(edit self, edit tx: Tx, id: ClientId) {
  if @clients.at(id).room is some(room_name) { @leave(edit tx, id, room_name, :cut_off) }
  @clients.remove(id)
}

pub fn Lobby.has_output(self, id: ClientId) -> Bool { not @clients.at(id).outbox.text.is_empty() }

pub fn Lobby.take_outbox(edit self, id: ClientId) -> Outbox {
  replace(edit @clients.at_to_edit(id).outbox, Outbox())
}

pub fn Lobby.tell(edit self, edit tx: Tx, id: ClientId, message: Str) {
  @clients.at_to_edit(id).outbox.add(message)
  tx.wake_all(output_added.derive(id))
}

// The connection ends once the client has been sent this.
pub fn Lobby.dismiss(edit self, edit tx: Tx, id: ClientId, goodbye: Str) {
  @clients.at_to_edit(id).outbox.close(goodbye)
  tx.wake_all(output_added.derive(id))
}
