// A stranger keeps 14,000 connections asking for `rooms`, while someone in another room uses 85 of
// his 90 seconds. This takes two minutes, so the gate doesn't run it. After `stet build`:
//
//     PROGRAM=tmp/main PORT=7071 stet run slow/rooms_flood.stet
import exec
import net
import random
import tasks
import ../test/run { join_own_room, read_through, start_server }
import ../test/transcript { hand_in }

const connection_count = 14_000
const room_count = 4000

// Asks 50 times at once, and once more for each answer. Only an answer's last line has an "A".
fn keep_asking(client: net.Conn) {
  var answers = 50
  while Net.write(client, "rooms\n".repeat(answers)) is :sent {
    var received = List<u8>()
    if Net.read(client, edit received, 64 << 10) is not :ok(_) { return }
    answers = received.count(byte => byte == 'A')
  }
}

fn play_slowly(ann: net.Conn, bob: net.Conn) {
  card = hand_in(read_through(ann, "Your turn"))[0]
  _ = tasks.sleep(20s)
  played_at = Clock.monotonic()
  ann.add("{card}\n".bytes)

  reply = hand_in(read_through(bob, "Your turn"))[0]
  delay = Clock.monotonic() - played_at
  if delay > 2s { panic("a move took {delay}") }
  _ = tasks.sleep(85s)
  bob.add("{reply}\n".bytes)
  if not read_through(bob, "Round 2 of").starts_with("bob plays {reply} ") {
    panic("bob lost his turn")
  }
}

fn main() {
  (server, port) = start_server()
  var strangers = List<net.Conn>(), rng = random.new(1)
  for at in 0..connection_count {
    strangers.push(net.connect("127.0.0.1", port))
    if at < room_count { _ = join_own_room(strangers[at], edit rng) }
  }

  (ann, bob) = (net.connect("127.0.0.1", port), net.connect("127.0.0.1", port))
  ann.add("join den ann\n".bytes)
  _ = read_through(ann, "Type start")
  bob.add("join den bob\nstart\n".bytes)
  tasks.cancel_when(
    () => play_slowly(ann, bob),
    () => _ = tasks.map(strangers, client => keep_asking(client)),
  )

  _ = exec.stop(server, :term, 10s)
}
