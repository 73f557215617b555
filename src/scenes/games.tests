// Dealing and playing, as the whole room sees them.
import tasks
import server/scenarios { close }
import ../main { with_server }
import ./helpers {
  ann_goes_away, connect_and_send, gather, plays_in, receive, send, start_game, take_turn,
}
import /test/transcript { hand_in }

test "a play is traced for the whole room, and for nobody else" with scenarios {
  with_server(() => {
    (anns, bobs) = start_game().hands()
    gather("den", ["cy"])
    gather("attic", ["di"])
    expect anns.size == 5 and bobs.size == 5 and not anns.any(card => bobs.has(card))
    expect send("bob", "play {bobs[0]}\n").ends_with("Sorry, it isn't your turn.\n")
    expect send("ann", "play {bobs[0]}\n").ends_with("Sorry, you don't hold that card.\n")

    traced = "ann plays {anns[0]} and scores 1.\n  frame 1: {anns[0]}r lands on top\n"
    expect send("ann", "play {anns[0]}\n").starts_with(traced)
    (for_bob, for_cy) = (receive("bob"), receive("cy"))
    expect for_bob.starts_with(traced) and hand_in(for_bob) == bobs
    expect for_cy.starts_with(traced) and hand_in(for_cy).is_empty()
    expect receive("di") == ""
  })
}

test "one player finishes a game against bots, and starts another" with scenarios {
  with_server(() => {
    var output = send("ann", "join den ann\nstart 3\n")
    for round in 1..=8 {
      expect output.contains("Round {round} of 8. Your turn")
      output = send("ann", "{hand_in(output)[0]}\n")
    }

    expect output.contains("Game over: ")
    expect send("ann", "look\n").contains("Game over: ")
    expect send("ann", "start\n").starts_with("A new game begins: ann (red), gran-bot (blue).\n")
  })
}

test "a command that's wrong before or after a game is told why" with scenarios {
  with_server(() => {
    expect connect_and_send("ann", "join den zoë\n")
      == "Sorry, a name is 1 to 16 letters (a to z) or digits.\n"
    gather("den", ["ann"])
    for line in ["play ten\n", "erase 0\n"] {
      expect send("ann", line) == "Sorry, that isn't a number you can use there.\n"
    }

    expect send("ann", "play 40\n") == "Sorry, you aren't in a game.\n"
    for line in ["start 0\n", "start 4\n"] {
      expect send("ann", line) == "Sorry, a game has 2 to 4 players, with bots.\n"
    }

    _ = send("ann", "start\n")
    for _ in 0..12 { _ = take_turn("ann") }
    for line in ["play 40\n", "erase\n"] {
      expect send("ann", line) == "Sorry, the game is over. Type start to play again.\n"
    }
  })
}

test "an eraser is refused on bare doorframes, whether or not it's held" with scenarios {
  with_server(() => {
    wants_eraser = each(false, true)
    while send("ann", "join den ann\nstart\n").contains(" eraser\n") != wants_eraser {
      _ = send("ann", "leave\n")
    }

    if wants_eraser {
      expect send("ann", "erase\n") == "Sorry, there's no last chain to undo. Type erase FRAME.\n"
      expect send("ann", "erase 1\n")
        == "Sorry, an eraser has to start on a frame with more marks than the next.\n"
    } else {
      for line in ["erase\n", "erase 1\n"] {
        expect send("ann", line) == "Sorry, you don't hold an eraser.\n"
      }
    }
  })
}

test "when everyone types start at once, one game is dealt" with scenarios {
  with_server(() => {
    names = ["ann", "bob", "cy"]
    gather("den", names)
    replies = simulate(only: [], () => tasks.map(names, name => send(name, "start\n")))
    expect replies.all(reply => reply.count("A new game begins") == 1)
    expect replies.count(reply => reply.contains("Sorry, a game is already on.")) == 2
  })
}

test "when everyone plays at once, turns are kept, and all hear the same moves" with scenarios {
  with_server(() => {
    names = ["ann", "bob", "cy"]
    gather("den", names)
    hands = [hand_in(send("ann", "start\n")), hand_in(receive("bob")), hand_in(receive("cy"))]
    replies =
      simulate(only: [], () => tasks.map_index(3, seat => send(names[seat], "{hands[seat][0]}\n")))

    // Whoever came too early is refused, and so is everyone who follows them.
    played = replies.find_where(reply => reply.contains("Sorry, it isn't your turn.")) else 3
    expect played >= 1
    expected = List.filled_by(played, seat => "{names[seat]} plays {hands[seat][0]}")
    for seat, reply in replies {
      expect plays_in(reply) == expected
      expect reply.count("Sorry, it isn't your turn.") == Int(seat >= played)
    }
  })
}

test "a game goes on when the player to move hangs up" with scenarios {
  with_server(() => {
    _ = start_game()
    close("ann")
    output = receive("bob")
    expect output.starts_with("{ann_goes_away}ann plays ")
    expect output.contains("Your turn")
  })
}

test "marks are in their owner's color, for those who ask" with scenarios {
  with_server(() => {
    (anns, _) = start_game().hands()
    output = send("ann", "color on\n{anns[0]}\n")
    expect output.count("\u{1b}[91m{anns[0]}r\u{1b}[0m") == 2  // In the trace, and on the frame.
    expect not receive("bob").contains("\u{1b}")
    expect not send("ann", "color off\nlook\n").contains("\u{1b}")
  })
}

test "the four seats are red, blue, green and yellow" with scenarios {
  with_server(() => {
    gather("den", ["ann", "bob", "cy", "di"])
    expect send("ann", "color on\n") == "Marks are now colored.\n"
    _ = send("ann", "start\n")
    for (name, code, letter) in [
      ("ann", 91, "r"),
      ("bob", 94, "b"),
      ("cy", 32, "g"),
      ("di", 33, "y"),
    ] {
      card = hand_in(send(name, "look\n"))[0]
      reply = send(name, "{card}\n")
      seen_by_ann = if name == "ann" { reply } else { receive("ann") }
      expect seen_by_ann.contains("frame 1: \u{1b}[{code}m{card}{letter}\u{1b}[0m ")

      seen_by_bob = if name == "bob" { reply } else { receive("bob") }
      expect seen_by_bob.contains("frame 1: {card}{letter} ") and not seen_by_bob.contains("\u{1b}")
    }

    expect send("ann", "color off\n") == "Marks are now plain.\n"
  })
}
