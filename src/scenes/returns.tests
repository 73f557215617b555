// Being away from a game, and taking the seat back.
import tasks
import server/scenarios { wait, write_bytes }
import ../main { with_server }
import ./helpers {
  ann_goes_away, connect_and_send, doze_off, gather, hang_up, no_seat, plays_in, receive, send,
  start_game, take_turn, wait_until,
}
import /test/transcript { hand_in, key_in, way_back_in, ways_back_in }

const has_seat = "Sorry, that name has a seat there. Type back ROOM KEY, or join another room.\n"
const replaced_goodbye = "You've come back on another connection. Goodbye.\n"

// ## Being told how

test "each deal tells each person a new key, and tells nobody else" with scenarios {
  with_server(() => {
    gather("den", ["ann", "bob"])
    told = [send("ann", "start 1\n"), receive("bob")]
    for output in told {
      expect output.starts_with("A new game begins: ") and ways_back_in(output).size == 1
      key = key_in(output)
      expect output.lines()[1] == "If you're cut off, connect again and type: back den {key}"
      expect key.size == 10
    }

    keys = told.map(output => key_in(output))
    expect not told[0].contains(keys[1]) and not told[1].contains(keys[0])

    var seen = send("cy", "join den cy\nlook\nrooms\n")
    for name in ["ann", "bob"] { _ = send(name, "leave\n") }
    seen += send("cy", "start\n")
    expect ways_back_in(seen).size == 1 and not keys.any(old_key => seen.contains(old_key))
  })
}

test "help and rules explain coming back" with scenarios {
  with_server(() => {
    expect send("ann", "help\n").contains("\n  back ROOM KEY ")
    expect send("ann", "rules\n").contains("\nComing back:\n")
  })
}

test "someone who joins under a seat's name is told how to take it back" with scenarios {
  with_server(() => {
    gather("hall", ["ann", "bob", "cy", "di"])
    expect connect_and_send("ed", "join hall ann\n") == "Sorry, that room already has 4 players.\n"
    way_back = way_back_in(send("ann", "start\n"))
    expect send("ed", "join hall ann\n") == has_seat
    expect send("bob", "join hall ann\n")
      .ends_with("Sorry, you're already in a room. Type leave first.\n")

    _ = send("di", "leave\n")
    expect send("ed", "join hall di\n") == "Sorry, that name is taken in that room.\n"
    for name in ["ann", "bob", "cy"] { hang_up(name) }
    expect send("ed", "join hall ann\n") == has_seat
    reply = send("ed", way_back)
    expect reply.starts_with("ann is back.\n") and reply.contains("Your hand: ")
  })
}

// ## From outside the room

test "a refusal to come back doesn't say what was wrong" with scenarios {
  with_server(() => {
    deal = start_game()
    gather("attic", ["cy"])
    _ = send("cy", "start\n")
    way_back = way_back_in(deal.ann)
    for wrong in [
      "back\n",
      "back den 0123456789\n",
      "back den x\n",
      way_back.replace("\n", "0\n"),
      way_back.replace(" den ", " attic "),
      way_back.replace(" den ", " loft "),
      way_back.replace(" den ", " d.n "),
    ] {
      expect connect_and_send("di", wrong) == no_seat
    }

    expect receive("ann") == ""
    gather("den", ["di"])
    expect send("di", "back\n") == no_seat
    expect send("di", way_back) == "Sorry, you're already in a room. Type leave first.\n"

    _ = send("ann", "{each("leave", "quit")}\n")
    expect connect_and_send("ed", way_back) == no_seat
  })
}

test "someone who hangs up comes back to their hand and their score" with scenarios {
  with_server(() => {
    deal = start_game()
    gather("den", ["cy"])
    hand = hand_in(take_turn("ann"))
    for name in ["bob", "cy"] { _ = receive(name) }
    hang_up("ann")
    for name in ["bob", "cy"] { expect receive(name).starts_with(ann_goes_away) }

    reply = connect_and_send("ann", way_back_in(deal.ann).upper_ascii())
    for name in ["bob", "cy"] { expect receive(name) == "ann is back.\n" }
    expect reply.starts_with("ann is back.\nIn den: bob, cy, ann. A game is on.\n")
    expect hand_in(reply) == hand and reply.contains("Scores: ann (red) 1, bob (blue) 0.\n")
    expect reply.ends_with("Round 1 of 12. Waiting for bob.\n")
  })
}

test "a bot plays at once for someone who's away, and leaves them the rest of their cards"
    with scenarios {
  with_server(() => {
    deal = start_game()
    hand = hand_in(take_turn("ann"))
    hang_up("ann")
    _ = take_turn("bob")
    by_bot =
      plays_in(take_turn("bob")).filter_map(play => play.strip_prefix("ann plays ")?.to_int())
    expect by_bot.size == 2

    reply = connect_and_send("ann", way_back_in(deal.ann))
    expect reply.ends_with("Round 3 of 12. Waiting for bob.\n")
    expect hand.all(card => by_bot.has(card) or hand_in(reply).has(card))

    for _ in 0..2 { _ = take_turn("bob") }
    seen = receive("ann")
    expect seen.lines().last()?.starts_with("Round 4 of 12. Your turn") == true
    card = hand_in(seen)[0]
    expect send("ann", "{card}\n").starts_with("ann plays {card} ")
  })
}

test "a place is kept for someone who's away, until the game ends" with scenarios {
  with_server(() => {
    deal = start_game()
    hang_up("ann")
    expect send("cy", "join den ann\n").ends_with(has_seat)
    gather("den", ["cy", "di"])
    expect connect_and_send("ed", "join den ed\n") == "Sorry, that room already has 4 players.\n"
    expect send("ed", "rooms\n").starts_with("No room has space.")

    if each(true, false) {
      expect send("ann", way_back_in(deal.ann)).contains("In den: bob, cy, di, ann. ")
    } else {
      for _ in 0..12 { _ = take_turn("bob") }
      expect connect_and_send("ann", way_back_in(deal.ann)) == no_seat
      expect send("ed", "join den ann\n").contains("In den: bob, cy, di, ann.\n")
      expect send("ed", "back\n") == no_seat
    }
  })
}

test "the limit on arrivals doesn't refuse a return" with scenarios {
  with_server(() => {
    deal = start_game()
    hang_up("ann")
    for name in ["cy", "di", "ann"] { _ = receive(name) }

    // These all arrive at the same moment, so the room has had no time to recover.
    for name in ["cy", "di"] {
      _ = write_bytes(name, "join den {name}\nleave\n".repeat(25), 0s)
    }

    expect send("ann", way_back_in(deal.ann)).starts_with("ann is back.\n")
    expect (receive("cy") + receive("di")).contains("Try again in a moment.")
  })
}

// ## While the old connection is open

test "a key works while the old connection is open, and the turn's clock runs on" with scenarios {
  with_server(() => {
    deal = start_game()
    wait_until(deal.began + 1m)
    reply = connect_and_send("ann2", way_back_in(deal.ann))
    expect reply == "ann is back.\n" + send("ann2", "look\n")
    expect reply.contains("In den: bob, ann. A game is on.") and hand_in(reply) == hand_in(deal.ann)

    last = write_bytes("ann", "", 1s)
    expect last.bytes() == replaced_goodbye and last.is_closed()
    expect receive("bob") == "ann is back.\n"

    wait_until(deal.began + 88s)
    expect receive("bob") == ""
    wait_until(deal.began + 92s)
    expect receive("bob").starts_with("ann is out of time, so a bot takes the turn.\n")
    expect send("ann2", each("back\n", way_back_in(deal.ann), way_back_in(deal.bob)))
      .ends_with("Sorry, you already have your seat.\n")
  })
}

test "a line that was waiting on the old connection isn't run" with scenarios {
  with_server(() => {
    deal = start_game()
    _ = receive("ann2")

    // The blank lines use up the burst, so the key is used while the last line waits.
    _ = write_bytes("ann", "\n".repeat(50) + each(way_back_in(deal.ann), "join den al\n"), 0s)
    wait(50ms)
    expect send("ann2", way_back_in(deal.ann)).starts_with("ann is back.\n")
    expect receive("ann") == replaced_goodbye
    expect receive("bob") == "ann is back.\n"
  })
}

test "of seven who give one key at once, five get the seat in turn, and one keeps it"
    with scenarios {
  with_server(() => {
    deal = start_game()
    names = List.filled_by(7, at => "ann{at}")
    replies = simulate(only: [], () => tasks.map(names, name => send(name, way_back_in(deal.ann))))
    expect replies.count(reply => reply.ends_with(no_seat)) == 2
    expect replies.count(reply => reply.ends_with(replaced_goodbye)) == 4
    expect receive("ann") == replaced_goodbye
    expect receive("bob") == "ann is back.\n".repeat(5)

    card = hand_in(deal.ann)[0]
    seated = names.filter(name => send(name, "look\n").contains("Your hand"))
    expect seated.size == 1 and send(seated[0], "{card}\n").starts_with("ann plays {card} ")
  })
}

// ## In the room

test "someone who's away in the room comes back by their own key, or by none" with scenarios {
  with_server(() => {
    deal = doze_off()
    expect send("ann", each("play 40\n", "erase\n")) == "Sorry, a bot has your seat. Type back.\n"
    for wrong in [
      way_back_in(deal.bob),
      way_back_in(deal.ann).replace(" den ", " loft "),
      "back den x\n",
    ] {
      expect send("ann", wrong) == no_seat
    }

    reply = send("ann", each("back\n", way_back_in(deal.ann)))
    expect reply == "ann is back.\n" + send("ann", "look\n")
    expect reply.contains("In den: ann, bob. ") and hand_in(reply).size >= 5
    expect receive("bob") == "ann is back.\n"
  })
}

test "someone who's away in the room keeps their seat unless they leave or quit" with scenarios {
  with_server(() => {
    deal = doze_off()
    last_line = each("leave", "quit", "x".repeat(300))
    _ = send("ann", "{last_line}\n")
    heard = receive("bob")
    reply = connect_and_send("ann2", way_back_in(deal.ann))
    if last_line is "leave" | "quit" {
      expect heard.starts_with("ann leaves the room.\nA bot will finish the game for ann.\n")
      expect reply == no_seat
    } else {
      expect heard == "ann leaves the room.\n" and reply.starts_with("ann is back.\n")
    }
  })
}

// ## The limit of five

test "a seat can be taken back five times, and is then lost" with scenarios {
  with_server(() => {
    deal = start_game()
    _ = take_turn("ann")
    for returns in 0..5 {
      _ = receive("bob")
      hang_up("ann")
      heard = receive("bob")
      expect heard.starts_with(ann_goes_away) and heard.contains("\nRound 1 of 12. Your turn")
      expect heard.contains("Scores: ") == (returns == 0)
      expect connect_and_send("ann", way_back_in(deal.ann)).starts_with("ann is back.\n")
    }

    _ = receive("bob")
    hang_up("ann")
    expect receive("bob").starts_with("ann leaves the room.\nA bot will finish the game for ann.\n")
    expect connect_and_send("ann", way_back_in(deal.ann)) == no_seat
  })
}

test "a seat that has been taken back five times can still be played, but its key is spent"
    with scenarios {
  with_server(() => {
    deal = start_game()
    for returns in 1..=5 {
      expect connect_and_send("ed", "join den ann\n") == has_seat
      expect connect_and_send("ann{returns}", way_back_in(deal.ann)).starts_with("ann is back.\n")
    }

    expect send("ed", "join den ann\n") == "Sorry, that name is taken in that room.\n"
    expect send("ed", way_back_in(deal.ann)) == no_seat
    card = hand_in(deal.ann)[0]
    expect send("ann5", "{card}\n").starts_with("ann plays {card} ")
  })
}
