// Plays and talks through many full games at once against the built server, over real sockets, and
// then pauses as many as it allows, and lists thousands of rooms. The server's path is in PROGRAM,
// and a free port is in PORT.
import exec
import net
import random
import settings
import tasks
import ./transcript { hand_in, way_back_in }

const room_count = 50
const players = 4
const rounds = 8
const max_paused_games = 1000
const lone_room_count = 4000

// Reads up to the end of the first line that has `wanted` in it, or a little further.
pub fn read_through(client: net.Conn, wanted: Str) -> Text {
  var text = ""
  while not (text.contains(wanted) and text.ends_with("\n")) {
    text.add((client.next() else panic("the server stopped answering")).utf8_lossy())
  }

  text
}

// A room's connections, and what each was last shown, by seat.
type Party { clients: List<net.Conn>, screens: List<Text> }

fn start_game(port: net.Port, room: Int) -> Party {
  var clients = List<net.Conn>()
  for seat in 0..players {
    client = net.connect("127.0.0.1", port)

    // These are the longest names and the longest line that are allowed.
    line = "join {room.zero_pad(16)} {seat.zero_pad(16)}".pad_end(256)
    client.add("color on\n{line}\n".bytes)
    _ = read_through(client, "Type start")
    clients.push(client)
  }

  clients[0].add("start\n".bytes)
  screens = clients.map(client => read_through(client, " of {rounds}. "))
  Party { clients, screens }
}

fn Party.take_turn(edit self, turn: Int) {
  seat = (turn + turn / players) % players
  card = hand_in(@screens[seat])[0]
  @clients[seat].add("play {card}\n".bytes)

  last_line = if turn + 1 == rounds * players { "Game over: " } else { " of {rounds}. " }
  @screens = @clients.map(client => read_through(client, last_line))
  if not @screens.all(screen => screen.starts_with("{seat.zero_pad(16)} plays {card} ")) {
    panic("someone wasn't told of a play")
  }
}

// Escapes make the longest word that can be heard, since each is replaced by three bytes.
fn Party.talk(self, seat: Int) {
  @clients[seat].add("say {"\u{1b}".repeat(252)}\n".bytes)
  lines = "{seat.zero_pad(16)} says: {"\u{fffd}".repeat(18)}\n".repeat(14)
  for client in @clients {
    if read_through(client, lines) != lines { panic("someone didn't hear just what was said") }
  }
}

// Starts a game alone, and hangs up. Returns the line that takes the seat back.
fn start_and_hang_up(port: net.Port, room: Int) -> Text {
  client = net.connect("127.0.0.1", port)
  client.add("join p{room.zero_pad(15)} ann\nstart 3\n".bytes)
  way_back_in(read_through(client, "Your turn"))
}

fn comes_back(port: net.Port, line: Str) -> Bool {
  client = net.connect("127.0.0.1", port)
  client.add("{line}quit\n".bytes)
  read_through(client, "Goodbye.").contains("Round 1 of 8. Your turn")
}

fn pause_too_many_games(port: net.Port) {
  ways_back = List.filled_by(max_paused_games + 1, room => start_and_hang_up(port, room))

  // A room is listed until the server notices that its player has gone.
  asker = net.connect("127.0.0.1", port)
  loop {
    asker.add("rooms\ncolor off\n".bytes)
    if read_through(asker, "Marks are now").contains("No room has space.") { break }
  }

  if ways_back.count(line => comes_back(port, line)) != max_paused_games {
    panic("the wrong number of games was paused")
  }
}

// Every command but `quit`. ROOM is the client's number, so rooms are made in order, at the top of
// the list.
const floods: List<Text> = [
  "rooms\n".repeat(10),
  "leave\njoin ROOM eve\nrooms\n".repeat(3),
  "leave\nback ROOM 0123456789\njoin 0ROOM eve\n".repeat(3),
  "say hi\nhelp\nrules\n".repeat(3),
  "start\nplay 21\nerase\nback\nrooms\n".repeat(2),
]

// Returns how long it takes to answer these lines for each client.
fn time_flood(clients: [net.Conn], lines: Str) -> Duration {
  _ = tasks.sleep(1s)  // So that nobody is slowed for their earlier lines.
  began = Clock.monotonic()
  for at, client in clients {
    client.add("{lines.replace("ROOM", at.zero_pad(15))}color off\n".bytes)
  }

  for client in clients { _ = read_through(client, "Marks are now") }

  Clock.monotonic() - began
}

// Returns the room's name, which is 16 random letters.
pub fn join_own_room(client: net.Conn, edit rng: random.Rng) -> Text {
  name = List.filled_by(16, _ => (10 + rng.below(26)).to_radix(36, 1)).join("")
  client.add("join {name} eve\n".bytes)
  _ = read_through(client, "Type start")
  name
}

fn list_many_rooms(port: net.Port) {
  var rng = random.new(1)
  clients = List.filled_by(lone_room_count, _ => net.connect("127.0.0.1", port))
  names = clients.map(client => join_own_room(client, edit rng))

  clients[0].add("rooms\n".bytes)
  listed = names.sorted()[..20].map(name => "In {name}: eve.\n").join("")
  if read_through(clients[0], " more.") != "{listed}And {lone_room_count - 20} more.\n" {
    panic("the wrong rooms were listed")
  }

  // Everyone waits while a line is run, so none may take much longer than `look`, however many
  // rooms there are. Some answers are ten times as long, and the machine may be busy.
  looking = time_flood(clients, "look\n".repeat(10))
  for at, lines in floods {
    taken = time_flood(clients, lines)
    if taken > looking * 10 + 2s { panic("flood {at} took {taken}, and look took {looking}") }
  }
}

pub fn start_server() -> (exec.Child, net.Port) {
  program = Env.get("PROGRAM") else panic("PROGRAM isn't set")
  port = settings.port("PORT") else panic("PORT isn't set")
  command = exec.any_program(program, ["--listen", "127.0.0.1:{port}"])
  :started(server) = exec.start(command, exec.Start { output: :pipe, error: :inherit })
    else panic("the server didn't start")
  if Exec.stream(server, :output)?.next() is none { panic("the server didn't start") }
  (server, port)
}

fn main() {
  (server, port) = start_server()
  var parties = List<Party>()
  for room in 0..room_count { parties.push(start_game(port, room)) }
  for turn in 0..rounds * players {
    for edit party in parties {
      party.take_turn(turn)
      party.talk(turn % players)
    }
  }

  pause_too_many_games(port)
  list_many_rooms(port)

  if exec.stop(server, :term, 10s) is not :exited(0) { panic("the server didn't stop cleanly") }
}
