// These tests run the real main on a simulated network and clock.
import tasks
import server/scenarios { checkpoint, close, send_sigterm, wait, write_bytes }

fn with_server(scenario: fn()) {
  scenarios.run(main, settings: ["--listen", "127.0.0.1:8090"], scenario)
}

// Sends text on the named connection, which stays open, and returns what arrives within a second.
fn send(connection: Str, text: Str) -> Text {
  write_bytes(connection, text, 1s).bytes().utf8_lossy()
}

fn receive(connection: Str) -> Text { send(connection, "") }

// ## Connections

test "a client is welcomed, gets help and hangs up" with scenarios {
  with_server(() => {
    expect receive("ann").starts_with("Marks on the Doorframe")
    expect send("ann", "\n  HELP \r\n").starts_with("Commands:\n")

    reply = write_bytes("ann", "quit\nhelp\n", 1s)
    expect reply.bytes() == "Goodbye.\n"
    expect reply.is_closed()
  })
}

test "typos are forgiven, but not ten in a row" with scenarios {
  with_server(() => {
    _ = send("ann", "hlep\n".repeat(9) + "help\n")
    expect send("ann", "hlep\n".repeat(9))
      == "Sorry, that isn't a command. Type help for the list.\n".repeat(9)

    reply = write_bytes("ann", [0xff, '\n'], 1s)
    expect reply.bytes() == "That's too many lines that aren't commands. Goodbye.\n"
    expect reply.is_closed()
  })
}

test "a line that's too long ends the connection" with scenarios {
  with_server(() => {
    _ = receive("ann")
    expect send("ann", "help".pad_end(256) + "\n").starts_with("Commands:\n")
    expect send("ann", "help".pad_end(257) + "\n") == "That line is too long. Goodbye.\n"
  })
}

test "a client is dropped after half an hour of silence" with scenarios {
  with_server(() => {
    _ = send("ann", "help\n")
    wait(29m)
    expect receive("ann") == ""
    wait(1m)
    expect receive("ann") == "You've been silent for too long. Goodbye.\n"
  })
}

test "a shutdown says goodbye, and doesn't wait for an idle client" with scenarios {
  with_server(() => {
    _ = send("ann", "help\n")
    since = checkpoint()
    send_sigterm()
    expect since.exit_codes() == [0]
    expect checkpoint().at - since.at < 1000
    expect receive("ann") == "The server is shutting down. Goodbye.\n"
  })
}

// ## Rooms

// Each client is named after its connection. What they've been told so far is dropped.
fn gather(room: Str, names: [Str]) {
  for name in names { _ = send(name, "join {room} {name}\n") }
  for name in names { _ = receive(name) }
}

test "a room hears who comes and goes, and ends with its last member" with scenarios {
  with_server(() => {
    gather("den", ["ann"])
    gather("attic", ["cy"])
    expect send("bob", "join den bob\n").contains("\nbob joins the room.\nIn den: ann, bob.\n")
    expect receive("ann") == "bob joins the room.\n"
    expect send("cy", "rooms\n") == "In attic: cy.\nIn den: ann, bob.\n"

    close("bob")
    expect receive("ann") == "bob leaves the room.\n"
    expect send("ann", "leave\nrooms\n") == "You leave the room.\nIn attic: cy.\n"
  })
}

test "a client is in one room at most" with scenarios {
  with_server(() => {
    _ = receive("ann")
    expect send("ann", "leave\n") == "Sorry, you aren't in a room. Type join ROOM NAME.\n"
    gather("den", ["ann"])
    expect send("ann", "join attic ann\nrooms\n")
      == "Sorry, you're already in a room. Type leave first.\nIn den: ann.\n"
  })
}

test "of six who join at once, four get in" with scenarios {
  with_server(() => {
    replies = simulate(only: [], () => tasks.map_index(6, i => send("kid{i}", "join den kid{i}\n")))
    expect replies.count(reply => reply.contains("In den: ")) == 4
    expect replies.count(reply => reply.contains("Sorry, that room already has 4 players.")) == 2
    expect send("ann", "rooms\n").ends_with("No room has space. Type join ROOM NAME to make one.\n")
  })
}
