// The state that all connections share, and what each command does to it. A change runs on a draft,
// so one that's refused or panics leaves the state as it was.
import shared_state { SharedState, Table, Tx, Visitor }
import tasks
import ./command { Command }
import ./outbox { Outbox }

const welcome = "Marks on the Doorframe. Type help for the commands."

// Derive a client's own Notify from this one, by its id.
pub const output_added: tasks.Notify = tasks.Notify.new()

pub shared port Shared = SharedState<Lobby>

pub type ClientId = Int

data Client { outbox: Outbox = Outbox() }

pub type Lobby { clients: Table<ClientId, Client> = Table(), last_id: ClientId = 0 }

fn Lobby.visit_tables(edit self, edit visitor: Visitor) { @clients.visit(edit visitor) }

pub fn new() -> SharedState<Lobby> { shared_state.new(Lobby {}, Lobby.visit_tables) }

// ## Connections

pub fn Lobby.connect(edit self, edit tx: Tx) -> ClientId {
  @last_id += 1
  @clients.put(@last_id, Client {})
  @tell(edit tx, @last_id, welcome)
  @last_id
}

pub fn Lobby.disconnect(edit self, id: ClientId) { @clients.remove(id) }

pub fn Lobby.has_output(self, id: ClientId) -> Bool { not @clients.at(id).outbox.text.is_empty() }

pub fn Lobby.take_outbox(edit self, id: ClientId) -> Outbox {
  replace(edit @clients.at_to_edit(id).outbox, Outbox())
}

fn Lobby.tell(edit self, edit tx: Tx, id: ClientId, message: Str) {
  @clients.at_to_edit(id).outbox.add(message)
  tx.wake_all(output_added.derive(id))
}

// ## Commands

pub fn Lobby.run(edit self, edit tx: Tx, id: ClientId, request: Command) {
  match request {
    :help => @tell(edit tx, id, command.help)
    :quit => @clients.at_to_edit(id).outbox.close("Goodbye.")
  }
}
