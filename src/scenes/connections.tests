// What a connection takes as a line, how fast it runs them, and what ends it.
import net
import random
import server/listener
import server/scenarios { close, wait, write_bytes }
import ../lobby { Shared }
import ../main { with_rigged_server, with_server }
import ../session
import ./helpers { connect_and_send, gather, receive, send, start_game, time_now }

// ## Lines

test "a client is welcomed, gets help and hangs up" with scenarios {
  with_server(() => {
    expect receive("ann").starts_with("Marks on the Doorframe")
    expect send("ann", "\n  HELP \r\n").starts_with("Commands:\n")
    expect send("ann", "rules\n").contains("from 21 to 80 inches")

    reply = write_bytes("ann", "quit\nhelp\n", 1s)
    expect reply.bytes() == "Goodbye.\n"
    expect reply.is_closed()
  })
}

test "typos are forgiven, but not ten in a row" with scenarios {
  with_server(() => {
    _ = send("ann", "hlep\n".repeat(9) + "help\n")
    expect send("ann", "hlep\n".repeat(9))
      == "Sorry, that isn't a command. Type help for the list.\n".repeat(9)

    reply = write_bytes("ann", [0xff, '\n'], 1s)
    expect reply.bytes() == "That's too many lines that aren't commands. Goodbye.\n"
    expect reply.is_closed()
  })
}

test "bad names and numbers count as typos, and only a command starts the count again"
    with scenarios {
  with_server(() => {
    nine = ["hlep", "join den a.b", "play ten"].map(line => "{line}\n\n".repeat(3)).join("")
    refusals = "Sorry, that isn't a command. Type help for the list.\n".repeat(3)
      + "Sorry, a name is 1 to 16 letters (a to z) or digits.\n".repeat(3)
      + "Sorry, that isn't a number you can use there.\n".repeat(3)
    expect connect_and_send("ann", nine) == refusals
    last = write_bytes("ann", "hlep\n", 1s)
    expect last.bytes() == "That's too many lines that aren't commands. Goodbye.\n"
    expect last.is_closed()

    expect connect_and_send("bob", "{nine}look\n{nine}")
      == "{refusals}Sorry, you aren't in a room. Type join ROOM NAME.\n{refusals}"
    expect not write_bytes("bob", "", 1s).is_closed()
  })
}

test "empty lines are harmless, but not a hundred in a row" with scenarios {
  with_server(() => {
    _ = receive("ann")
    for line in ["hlep\n", "help\n"] {
      _ = send("ann", "\n".repeat(99) + line)
      wait(20s)
      expect not write_bytes("ann", "", 1s).is_closed()
    }

    _ = send("ann", "\n".repeat(99))
    wait(20s)
    reply = write_bytes("ann", " \r\n", 1s)
    expect reply.bytes() == "That's too many empty lines. Goodbye.\n" and reply.is_closed()
  })
}

test "a line that's too long ends the connection" with scenarios {
  with_server(() => {
    _ = receive("ann")
    expect send("ann", "help".pad_end(256) + "\n").starts_with("Commands:\n")
    expect send("ann", "help".pad_end(257) + "\n") == "That line is too long. Goodbye.\n"
  })
}

test "a line that never ends is too long, once it's past the room for a carriage return"
    with scenarios {
  with_server(() => {
    for name in ["ann", "bob"] { _ = send(name, "help\n") }
    expect send("ann", "help".pad_end(256) + "\r") == ""
    expect send("ann", "\n").starts_with("Commands:\n")
    expect send("bob", "help".pad_end(257)) == ""
    expect send("bob", " ") == "That line is too long. Goodbye.\n"
  })
}

// ## Pace and order

test "a client that floods a room is slowed, and loses no lines" with scenarios {
  with_server(() => {
    gather("den", ["ann"])
    began = time_now()
    pestering = "join den pest\nleave\n".repeat(75)
    expected = "pest joins the room.\npest leaves the room.\n".repeat(75)
    _ = send("pest", pestering)
    var heard = ""
    while heard.size < expected.size and time_now() - began < 12s { heard += receive("ann") }

    // The first 50 lines run at once, and the other 100 at ten a second.
    expect heard == expected
    expect time_now() - began >= 10s
  })
}

test "a refusal comes after the news that explains it" with scenarios {
  with_server(() => {
    gather("den", ["ann", "bob"])

    // Bob's blank lines use up his burst, so ann's line runs while his last one waits.
    _ = write_bytes("bob", "\n".repeat(50) + "start\n", 0s)
    wait(50ms)
    expect send("ann", "start\n").starts_with("A new game begins")

    heard = receive("bob")
    expect heard.starts_with("A new game begins")
    expect heard.ends_with("Sorry, a game is already on.\n")
  })
}

test "a half-typed line survives what the others do meanwhile" with scenarios {
  with_server(() => {
    (anns, bobs) = start_game().hands()
    expect send("bob", "pla") == ""
    _ = send("ann", "{anns[0]}\n")
    expect receive("bob").contains("Your turn")
    expect send("bob", "y {bobs[0]}\n").starts_with("bob plays {bobs[0]} ")
  })
}

// ## A full server

test "on a full server, only a client that has typed nothing gives up its place"
    with scenarios, Shared = lobby.new() {
  with_rigged_server(
    listener.Options { ..session.options, max_connections: 2 },
    () => {},
    () => {
      _ = send("ann", "help\n")
      _ = receive("bob")
      wait(10s)
      expect send("cy", "help\n").contains("Commands:\n")
      expect write_bytes("bob", "", 1s).is_closed()

      wait(10s)
      expect receive("di") == "The server is full. Goodbye.\n"
    },
  )
}

// ## Hanging up

// Each command, and lines that are refused, mistaken or empty.
const any_lines: List<Text> = [
  "",
  " ",
  "\t\r",
  "\u{b}",
  "hlep",
  "rooms",
  "join den bob",
  "back",
  "leave",
  "start",
  "play 40",
  "erase",
  "say",
  "say hi",
  "look",
  "color on",
  "rules",
  "help",
]

test "someone who hangs up behind 30,000 empty lines is gone within a minute" with scenarios {
  with_server(() => {
    gather("den", ["ann", "bob"])
    expect send("ann", "\n".repeat(99) + "look\n") == ""
    wait(20s)
    expect receive("ann").starts_with("In den: ann, bob.\n")

    hundred = each("\n".repeat(100), " \n".repeat(100), "\n".repeat(99) + "look\n")
    _ = write_bytes("bob", hundred.repeat(300), 1s)
    close("bob")
    wait(1m)
    expect send("ann", "look\n").starts_with("bob leaves the room.\nIn den: ann.\n")
  })
}

test "whatever someone sent first, they're gone within a minute of hanging up" (seed: Int)
    with scenarios {
  set_time_limit(120s)
  with_server(() => {
    var rng = random.new(seed), lines = ""
    for _ in 0..1 + rng.below(4) {
      kinds = if rng.below(2) == 0 { 3 } else { any_lines.size }
      lines.add("{any_lines[rng.below(kinds)]}\n".repeat(rng.choice([1, 9, 90, 99, 700]) else 1))
    }

    gather("den", ["ann", "bob"])
    _ = write_bytes("bob", lines.repeat(1 + 30_000 / lines.size), 0s)
    wait(1s * rng.below(20))
    close("bob")
    wait(1m)
    expect send("cy", "rooms\n").contains("In den: ann.")
  })
}

test "a client that closes only its sending side has all its lines run" with scenarios {
  with_server(() => {
    gather("den", ["bob"])
    began = time_now()
    ann = net.connect("127.0.0.1", 8090)
    ann.add("join den ann\n{"look\n".repeat(69)}say bye\n".bytes)
    Net.shutdown(ann)

    var heard = ""
    while ann.next() is some(bytes) { heard.add(bytes.utf8_lossy()) }
    expect heard.count("In den: bob, ann.\n") == 70 and heard.ends_with("\nann says: bye\n")
    expect 2s <= time_now() - began < 2500ms
    expect receive("bob") == "ann joins the room.\nann says: bye\nann leaves the room.\n"
  })
}
