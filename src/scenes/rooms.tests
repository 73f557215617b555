// Joining, leaving and listing rooms.
import tasks
import server/scenarios { close }
import ../main { with_server }
import ./helpers { gather, receive, send }

test "a room hears who comes and goes, and ends with its last member" with scenarios {
  with_server(() => {
    gather("den", ["ann"])
    gather("attic", ["cy"])
    expect send("bob", "join den bob\n").contains("\nbob joins the room.\nIn den: ann, bob.\n")
    expect receive("ann") == "bob joins the room.\n"
    expect send("cy", "rooms\n") == "In attic: cy.\nIn den: ann, bob.\n"

    close("bob")
    expect receive("ann") == "bob leaves the room.\n"
    expect send("ann", "leave\nrooms\n") == "You leave the room.\nIn attic: cy.\n"
  })
}

test "a client is in one room at most" with scenarios {
  with_server(() => {
    _ = receive("ann")
    expect send("ann", "leave\n") == "Sorry, you aren't in a room. Type join ROOM NAME.\n"
    gather("den", ["ann"])
    expect send("ann", "join attic ann\nrooms\n")
      == "Sorry, you're already in a room. Type leave first.\nIn den: ann.\n"
  })
}

test "of six who join at once, four get in" with scenarios {
  with_server(() => {
    replies = simulate(only: [], () => tasks.map_index(6, i => send("kid{i}", "join den kid{i}\n")))
    expect replies.count(reply => reply.contains("In den: ")) == 4
    expect replies.count(reply => reply.contains("Sorry, that room already has 4 players.")) == 2
    expect send("ann", "rooms\n").ends_with("No room has space. Type join ROOM NAME to make one.\n")
  })
}
