// Clients that read slowly or not at all, and strangers who flood their rooms.
import net
import shared_state
import tasks
import server/scenarios { close, wait, write_bytes }
import ../lobby { Shared }
import ../main { with_rigged_server, with_server }
import ../session
import ./helpers {
  gather, is_heard, longest_say, plays_in, receive, send, silent_goodbye, start_game, time_now,
}
import /test/transcript { hand_in }

// ## Not reading

// Asks for more than the network will hold, and reads none of it, so the server's sends have to
// wait.
fn stop_reading(name: Str) {
  _ = write_bytes(name, "rules\n".repeat(100), 0s)
  wait(10s)
}

test "a player who stops reading holds nobody up, and is away after a minute" with scenarios {
  with_server(() => {
    gather("den", ["ann", "bob", "cy"])
    anns = hand_in(send("ann", "start\n"))
    bobs = hand_in(receive("bob"))
    stop_reading("cy")

    expect send("ann", "{anns[0]}\n").ends_with("Waiting for bob.\n")
    expect send("bob", "{bobs[0]}\n").ends_with("Waiting for cy.\n")
    expect receive("ann").starts_with("bob plays {bobs[0]} ")
    wait(45s)
    expect receive("bob") == ""

    wait(10s)
    output = receive("bob")
    expect output.starts_with(
      "cy leaves the room.\nA bot will play for cy until they're back.\ncy plays "
    )
    expect output.contains("Round 2 of 9. Your turn")
  })
}

test "a player who reads again in time has missed nothing, and keeps the seat" with scenarios {
  with_server(() => {
    (anns, bobs) = start_game().hands()
    stop_reading("bob")
    expect send("ann", "{anns[0]}\n").ends_with("Waiting for bob.\n")
    wait(30s)

    // The rest of his lines still run at ten a second.
    var output = ""
    for _ in 0..50 { output.add(receive("bob")) }

    expect output.count("How to play:") == 100
    expect output.count("ann plays {anns[0]} ") == 1
    expect send("bob", "{bobs[0]}\n").starts_with("bob plays {bobs[0]} ")
  })
}

// ## More output than the network holds

// Together, these are more than the simulated network's 64 KB and an outbox's.
fn notices() -> List<Text> { List.filled_by(100, at => "{at}".pad_end(2000)) }

// No client can fill another's outbox so fast, so the server does it itself.
fn send_bob_notices(delay: Duration, count: Size) {
  _ = tasks.sleep(delay)
  bob = shared_state.read(Shared, state => lobby.members_of(state, "den")[1].client)
  for notice in notices().first_items(count) {
    shared_state.change(Shared, (state, tx) => state.tell(edit tx, bob, notice))
    _ = tasks.sleep(100ms)
  }
}

test "a client that falls too far behind is cut off, with no gap before that"
    with scenarios, Shared = lobby.new() {
  with_rigged_server(
    session.options,
    () => send_bob_notices(10s, notices().size),
    () => {
      for name in ["ann", "bob"] { _ = write_bytes(name, "join den {name}\n", 1s) }
      wait(30s)

      reply = write_bytes("bob", "", 1s)
      (before, after) = reply.bytes().utf8_lossy().cut_text("You fell too far behind. Goodbye.\n")
      expect after == "" and reply.is_closed()
      expect notices().join("\n").starts_with(before) and before.size >= 64 << 10
      expect write_bytes("ann", "", 1s).bytes() == "bob joins the room.\nbob leaves the room.\n"
    },
  )
}

test "a line that's typed in time counts, even if output holds up its reading"
    with scenarios, Shared = lobby.new() {
  // Bob's connection is still sending these when his half hour is up.
  with_rigged_server(
    session.options,
    () => send_bob_notices(29m + 30s, 45),
    () => {
      _ = write_bytes("ann", "join den ann\n", 1s)

      // He has a socket of his own, since write_bytes always reads as well.
      bob = net.connect("127.0.0.1", 8090)
      bob.add("join den bob\n".bytes)
      wait(29m + 50s, jumps: 10_000)
      has_typed = each(true, false)
      if has_typed { bob.add("quit\n".bytes) }
      wait(20s)

      var heard = ""
      while bob.next() is some(bytes) { heard.add(bytes.utf8_lossy()) }
      expect heard.contains(notices()[44])
      expect heard.lines().last() == if has_typed { "Goodbye." } else { silent_goodbye.trim_end() }
    },
  )
}

// ## Floods

test "a stranger who keeps reconnecting can't cost a player their seat" with scenarios {
  with_server(() => {
    (anns, bobs) = start_game().hands()

    // Bob's link stalls meanwhile, but for less than the minute that he's allowed.
    began = time_now()
    for _ in 0..100 {
      _ = send("pest", "join den 0123456789abcdef\nleave\n".repeat(25))
      close("pest")
      _ = receive("ann")
    }

    expect time_now() - began < 1m
    expect not write_bytes("bob", "", 1s).is_closed()
    expect send("ann", "{anns[0]}\n").ends_with("Waiting for bob.\n")
    expect receive("bob").contains("Your turn")
    expect send("bob", "{bobs[0]}\n").starts_with("bob plays {bobs[0]} ")
  })
}

// A stranger tries to say 12 KB from a new connection, which has a new burst of lines. The place's
// allowance refuses most of it, so this can't fill an outbox. The lobby's tests cover a full one.
fn heckle() {
  _ = send("pest", "join den pest\n" + longest_say.repeat(48))
  close("pest")
}

test "a heckler's new connections share one allowance, and a stalled player misses no news"
    with scenarios {
  with_server(() => {
    (anns, bobs) = start_game().hands()

    // Bob's link stalls meanwhile, but for less than the minute that he's allowed.
    began = time_now()
    var lines = 0
    for _ in 0..30 {
      heckle()
      lines += receive("ann").count("pest says: ")
    }

    // That's ten at once and one in three seconds, and each takes four lines.
    expect lines == 4 * (10 + (time_now() - began).seconds() / 3)
    expect send("ann", "{anns[0]}\n").ends_with("Waiting for bob.\n")
    expect time_now() - began < 1m
    heard = receive("bob")
    expect heard.count("pest leaves the room.\n") == 30 and heard.contains("Your turn")
    expect is_heard("ann", "Go on", ["bob"])
    expect send("bob", "{bobs[0]}\n").starts_with("bob plays {bobs[0]} ")
  })
}

// Bob's connection is woken for news or talk all along, and that mustn't keep it from his own line.
test "a card is played even while a heckler keeps its player's connection busy with output"
    with scenarios {
  with_server(() => {
    // He has a socket of his own, since write_bytes reads all that there is.
    bob = net.connect("127.0.0.1", 8090)
    bob.add("join den bob\n".bytes)
    gather("den", ["ann"])
    _ = send("ann", "start\n")
    var seen = List<u8>(), heard = ""
    _ = net.read_or_idle(bob, edit seen, 8000, 1s)
    card = hand_in(seen.utf8_lossy())[0]

    for round in 0..80 {
      if round == 40 { bob.add("{card}\n".bytes) }
      heckle()
      heard += receive("ann")
      _ = net.read_or_idle(bob, edit seen, 8000, 1s)
    }

    expect plays_in(heard) == ["bob plays {card}"] and not heard.contains("bob leaves")
  })
}

// ## Reading 2 KB a second

// A player on a socket of their own, who reads so much at a time, and thinks so long about a turn.
type Regular {
  socket: net.Conn,
  read_size: Size,
  thinking_time: Duration,
  unread: List<u8> = [],
  card: Int? = none,
  plays_at: Duration? = none,
  has_seen_the_end: Bool = false,
}

fn sit_down(lines: Str, read_size: Size, thinking_time: Duration) -> Regular {
  socket = net.connect("127.0.0.1", 8090)
  socket.add(lines.bytes)
  wait(100ms)
  Regular { socket, read_size, thinking_time }
}

fn Regular.read_and_play(edit self) {
  expect Net.read_some(@socket, edit @unread, @read_size) is :ok(_)
  end = @unread.find_last('\n').map(at => at + 1) else 0
  for line in @unread[..end].utf8_lossy().lines() {
    expect not line.contains("out of time") and line != "ann leaves the room."
    @card = hand_in(line).first() else @card
    if line.contains("Your turn") { @plays_at = time_now() + @thinking_time }
    if line.starts_with("Game over") { @has_seen_the_end = true }
  }

  @unread.remove_range(0, end)
  if @plays_at is some(time) and time_now() >= time and @card is some(card) {
    @socket.add("{card}\n".bytes)
    @plays_at = none
  }
}

test "eight minutes of a stranger's talk cost a player who reads 2 KB a second no turn"
    with scenarios {
  set_time_limit(120s)
  with_server(() => {
    var ann = sit_down("join den ann\n", 200, 0s)
    var bob = sit_down("join den bob\nstart\n", 1 << 20, 20s)
    say = concat(["say ", List.filled(252, each(u8('x'), u8(0xff))), "\n"])
    visit = concat(["join den eve\n", List.filled(47, say).join([]), "quit\n"])
    for _ in 0..8 * 60 * 5 {
      eve = net.connect("127.0.0.1", 8090)
      eve.add(visit)
      while eve.next() is not none {}
      for _ in 0..2 {
        wait(100ms)
        ann.read_and_play()
        bob.read_and_play()
      }
    }

    expect ann.has_seen_the_end
  })
}
