// The state that all connections share, and what each command does to it. A change runs on a draft,
// so one that's refused or panics leaves the state as it was.
part lobby/clients, lobby/rooms, lobby/returns, lobby/talking, lobby/changes, lobby/deadlines

import shared_state { SharedState, Table, Tx, Visitor }
import tasks
import ./board { Ink }
import ./cards
import ./command { Command, Name, Pass }
import ./directory { Directory }
import ./game
import ./outbox { Outbox }
import ./room { ClientId, Event, Member, Parting, Room }
import ./silence { Silence, Standing }
import ./talk
import ./view

const welcome = """
  Marks on the Doorframe
  Type join ROOM NAME to play, rules to learn how, or help for the commands.
  """

// Derive a client's own Notify from this one, by its id.
pub const output_added: tasks.Notify = tasks.Notify.new()

pub shared port Shared = SharedState<Lobby>

type Refusal = not_in_room | nothing_to_say

pub data Refused { reason: Text }

data Client { silence: Silence, outbox: Outbox = Outbox(), room: Name? = none, ink: Ink = :plain }

// A room lasts only while it has members or a paused game, so the listener's limit on connections
// and max_paused_games bound these tables.
pub type Lobby {
  clients: Table<ClientId, Client> = Table(),
  rooms: Table<Name, Room> = Table(),
  paused_since: Table<Name, MonotonicTime> = Table(),
  open_rooms: Directory = Directory(),  // Those that have members and space.
  last_id: ClientId = 0,
}

fn Lobby.visit_tables(edit self, edit visitor: Visitor) {
  @clients.visit(edit visitor)
  @rooms.visit(edit visitor)
  @paused_since.visit(edit visitor)
}

pub fn new() -> SharedState<Lobby> { shared_state.new(Lobby {}, Lobby.visit_tables) }

// Fails with the reason to give the client, if the command is refused.
pub fn Lobby.run(edit self, edit tx: Tx, id: ClientId, request: Command) fails Refused {
  // A line may have been waiting when another connection took this one's seat.
  if @clients.at(id).outbox.is_last { return }

  @carry_out(edit tx, id, request) catch refusal {
    reason = match refusal {
      Refusal(:not_in_room) => "you aren't in a room. Type join ROOM NAME"
      Refusal(:nothing_to_say) => "there's nothing to say"
      room.Refusal(why) => view.room_refusal(why)
      game.Refusal(why) => view.game_refusal(why)
    }

    fail Refused { reason }
  }
}

fn Lobby.carry_out(edit self, edit tx: Tx, id: ClientId, request: Command) {
  match request {
    :rooms => @tell(edit tx, id, @list_rooms())
    :join(room_name, name) => @join(edit tx, Member { client: id, name }, room_name)
    :back(pass) => match @clients.at(id).room {
      some(room_name) => @return_in_room(edit tx, id, room_name, pass)
      none => @return_from_outside(edit tx, id, pass)
    }
    :leave => {
      @leave(edit tx, id, @room_of(id), :for_good)
      @tell(edit tx, id, "You leave the room.")
    }
    :start(bots) => {
      room_name = @room_of(id)
      events = @rooms.at_to_edit(room_name).start(bots, cards.shuffled_deck())
      @finish_change(edit tx, room_name, events)
    }
    :move(move) => {
      room_name = @room_of(id)
      events = @rooms.at_to_edit(room_name).make_move(id, move)
      @finish_change(edit tx, room_name, events)
    }
    :say(words) => @pass_on_talk(edit tx, id, words, Clock.monotonic())
    :look => @show_room(edit tx, id, @room_of(id))
    :color(ink) => {
      @clients.at_to_edit(id).ink = ink
      @tell(edit tx, id, "Marks are now {ink.name}.")
    }
    :rules => @tell(edit tx, id, view.rules)
    :help => @tell(edit tx, id, command.help)
    :quit => {
      if @clients.at(id).room is some(room_name) { @leave(edit tx, id, room_name, :for_good) }
      @dismiss(edit tx, id, "Goodbye.")
    }
  }
}
