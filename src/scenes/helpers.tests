// What the scenes in this folder share. A scene runs the real main on a simulated network and
// clock, through main.tests' with_server.
import server/scenarios { checkpoint, close, wait, write_bytes }
import /test/transcript { hand_in }

// ## Connections

// Sends text on the named connection, which stays open, and returns what arrives within a second.
pub fn send(connection: Str, text: Str) -> Text {
  write_bytes(connection, text, 1s).bytes().utf8_lossy()
}

pub fn receive(connection: Str) -> Text { send(connection, "") }

// Opens a connection, and returns the reply to its first line.
pub fn connect_and_send(connection: Str, text: Str) -> Text {
  _ = receive(connection)
  send(connection, text)
}

// Returns once the server has noticed.
pub fn hang_up(connection: Str) {
  close(connection)
  wait(100ms)
}

// ## Time

pub fn time_now() -> Duration { Duration.from_ms(checkpoint().at) }

// The wait is in short steps, so that the server's clock doesn't jump.
pub fn wait_until(time: Duration) {
  while time_now() < time { wait(min(time - time_now(), 5m)) }
}

// ## Rooms and games

// Each client is named after its connection. What they've been told so far is dropped.
pub fn gather(room: Str, names: [Str]) {
  for name in names { _ = send(name, "join {room} {name}\n") }
  for name in names { _ = receive(name) }
}

// When ann started a game with bob, and what each was told.
pub data Deal { began: Duration, ann: Text, bob: Text }

pub fn Deal.hands(self) -> (List<Int>, List<Int>) { (hand_in(@ann), hand_in(@bob)) }

// Starts a game in the den, in which it's ann's turn, and then bob's.
pub fn start_game() -> Deal {
  gather("den", ["ann", "bob"])
  began = time_now()
  Deal { began, ann: send("ann", "start\n"), bob: receive("bob") }
}

// Ann joins the loft alone, and types this. Returns when she did, and the reply.
pub fn start_alone(line: Str) -> (Duration, Text) {
  gather("loft", ["ann"])
  (time_now(), send("ann", line))
}

// Ann and bob join, and she types nothing while he waits until `time` to start the game. Returns
// when they joined.
pub fn start_after(time: Duration) -> Duration {
  began = time_now()
  gather("den", ["ann", "bob"])
  wait_until(began + 15m)
  _ = send("bob", "look\n")
  wait_until(began + time)
  _ = send("bob", "start\n")
  began
}

// Plays the client's shortest card. Returns all that it has been sent, up to the end of that move.
pub fn take_turn(name: Str) -> Text {
  heard = send(name, "look\n")
  heard + send(name, "{hand_in(heard)[0]}\n")
}

// The start of each play's trace, as in "ann plays 30".
pub fn plays_in(output: Str) -> List<Text> {
  output.lines().filter_map(line => match line.cut_text(" and scores ") {
    (play, some(_)) => some("{play}")
    else => none
  })
}

// ## Silence

pub const silent_goodbye = "You've been silent for too long. Goodbye.\n"

// Says that the client is still connected just before this time, and has had the goodbye and been
// disconnected two seconds after it.
pub fn is_dropped_at(name: Str, time: Duration) -> Bool {
  wait_until(time - 2s)
  if write_bytes(name, "", 1s).is_closed() { return false }
  wait_until(time + 2s)
  reply = write_bytes(name, "", 1s)
  reply.is_closed() and reply.bytes().ends_with(silent_goodbye)
}

// ## Coming back

pub const no_seat = "Sorry, there's no seat to go back to.\n"
pub const ann_goes_away = "ann leaves the room.\nA bot will play for ann until they're back.\n"

// Ann misses two turns, and stays in the room. It's then bob's turn in round 3.
pub fn doze_off() -> Deal {
  deal = start_game()
  wait(92s)
  for _ in 0..2 { _ = take_turn("bob") }
  wait(92s)
  for name in ["ann", "bob"] {
    expect receive(name).contains("takes the turn.\nA bot will play for ann until they're back.\n")
  }

  deal
}

// ## Talk

pub const longest_say = "say {"x".repeat(252)}\n"

// Says that the speaker and these others each get just these lines, under the speaker's name. By
// default, that's the words on one line.
pub fn is_heard(speaker: Str, words: Str, others: [Str], lines: [Text]? = none) -> Bool {
  heard = (lines else [words]).map(line => "{speaker} says: {line}\n").join("")
  send(speaker, "say {words}\n") == heard and others.all(name => receive(name) == heard)
}
