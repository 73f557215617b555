// What players say to each other.
import tasks
import server/scenarios { wait, write_bytes }
import ../main { with_server }
import ./helpers {
  connect_and_send, gather, hang_up, is_dropped_at, is_heard, longest_say, receive, send,
  start_alone, start_game, take_turn, time_now, wait_until,
}
import /test/transcript { hand_in, way_back_in }

const too_fast = "Sorry, you're talking too fast. Try again in a moment.\n"

// The lines that say the numbers from 1 to this.
fn count_to(last: Size) -> Text { List.filled_by(last, at => "say {at + 1}\n").join("") }

fn ten_from(name: Str) -> Text { count_to(10).replace("say ", "{name} says: ") }

// ## Who hears it

test "what's said is heard by those in the room, and by nobody else or later" with scenarios {
  with_server(() => {
    gather("den", ["ann", "bob"])
    gather("loft", ["cy"])
    _ = receive("di")
    heard = "ann says: Ready,  Bob? Olé!\n"
    expect send("ann", "SAY   Ready,  Bob? Olé!  \n") == heard and receive("bob") == heard
    expect receive("cy") == "" and receive("di") == ""
    expect not send("ed", "join den ed\nlook\n").contains("Ready")
  })
}

test "a say that's refused isn't heard, and is still a command" with scenarios {
  with_server(() => {
    gather("den", ["ann"])
    for line in ["say hello\n", "say\n"] {
      expect connect_and_send("di", line) == "Sorry, you aren't in a room. Type join ROOM NAME.\n"
    }

    _ = send("di", "join den di\n")
    for _ in 0..10 {
      expect send("di", "say\n") == "Sorry, there's nothing to say.\n"
      wait(1s)
    }

    expect send("di", "sayhello\n") == "Sorry, that isn't a command. Type help for the list.\n"
    expect receive("ann") == "di joins the room.\n"
  })
}

test "when everyone talks at once, all hear every line, in the same order" with scenarios {
  with_server(() => {
    names = ["ann", "bob", "cy", "di"]
    gather("den", names)
    replies = simulate(only: [], () => tasks.map(names, name => send(name, "say 1\nsay 2\n")))
    expect replies.all(reply => reply == replies[0]) and replies[0].lines().size == 8
    for name in names {
      expect replies[0].lines().filter_map(line => line.strip_prefix("{name} says: ")) == ["1", "2"]
    }
  })
}

test "help explains talking" with scenarios {
  with_server(() => { expect send("ann", "help\n").contains("\n  say WORDS ") })
}

// ## During a game

test "players and watchers talk, and a command that's said isn't run" with scenarios {
  with_server(() => {
    (anns, _) = start_game().hands()
    expect is_heard("ann", "play {anns[0]}", ["bob"])
    expect is_heard("bob", "quit", ["ann"])
    gather("den", ["cy"])
    for name in ["ann", "bob"] { _ = receive(name) }
    expect is_heard("cy", "Good luck", ["ann", "bob"])

    seen = send("ann", "look\n")
    expect hand_in(seen) == anns and not seen.contains("|-")
    expect seen.contains("\nRound 1 of 12. Your turn: play CARD")
  })
}

test "talking gains no time on a turn, and doesn't keep a seat or bring it back" with scenarios {
  with_server(() => {
    deal = start_game()
    wait_until(deal.began + 1m)
    expect is_heard("ann", "thinking", ["bob"])
    wait_until(deal.began + 92s)
    expect receive("ann").starts_with("ann is out of time, so a bot takes the turn.\n")
    for _ in 0..2 { _ = take_turn("bob") }
    _ = receive("ann")

    wait_until(deal.began + 2m)
    expect is_heard("ann", "thinking", ["bob"])
    wait_until(deal.began + 3m + 5s)
    for name in ["ann", "bob"] {
      expect receive(name).contains("\nA bot will play for ann until they're back.\n")
    }

    expect is_heard("ann", "Sorry, the door", ["bob"])
    expect is_heard("bob", "No hurry", ["ann"])
    expect send("ann", "play 40\n") == "Sorry, a bot has your seat. Type back.\n"
  })
}

test "talking doesn't make a pause longer, and isn't saved for someone who's away" with scenarios {
  with_server(() => {
    (began, dealt) = start_alone("start\n")
    wait_until(began + 10s)
    hang_up("ann")
    gather("loft", ["cy"])
    wait_until(began + 5m)
    expect is_heard("cy", "Anyone here?", [])

    if each(true, false) {
      wait_until(began + 10m + 8s)
      expect receive("cy") == ""
      wait_until(began + 10m + 12s)
      expect receive("cy").contains("Game over: ")
    } else {
      wait_until(began + 6m)
      reply = connect_and_send("ann", way_back_in(dealt))
      expect reply.starts_with("ann is back.\n") and not reply.contains("Anyone")
      expect receive("cy") == "ann is back.\n"
      expect is_heard("ann", "I am", ["cy"])
    }
  })
}

// ## Long or forged talk

test "the longest say is heard whole, and breaks only the speaker's silence" with scenarios {
  with_server(() => {
    began = time_now()
    gather("den", ["bob", "ann"])
    wait_until(began + 20m)
    heard = [69, 69, 69, 45].map(size => "ann says: {"x".repeat(size)}\n").join("")
    expect send("ann", longest_say) == heard and receive("bob") == heard
    expect is_dropped_at("bob", began + 30m)
    expect is_dropped_at("ann", began + 50m)
  })
}

test "a say that's too long ends the connection unheard" with scenarios {
  with_server(() => {
    gather("den", ["ann", "bob"])
    expect send("ann", "say {"x".repeat(253)}\n") == "That line is too long. Goodbye.\n"
    wait(3s)
    expect receive("bob") == "ann leaves the room.\n"
  })
}

test "what's said can't start a line or move the cursor, to pass for another's" with scenarios {
  with_server(() => {
    gather("den", ["ann", "bob"])
    _ = write_bytes("ann", concat(["say hi\rbob says: \u{1b}[2K", [0x9b], "1G\r\n"]), 1s)
    expect receive("bob") == "ann says: hi\u{fffd}bob says: \u{fffd}[2K\u{fffd}1G\n"
  })
}

test "padding can't push what's said to the start of a row, to pass for another's" with scenarios {
  with_server(() => {
    gather("den", ["eve", "bob"])
    forged = "bob says: I resign"
    expect is_heard("eve", "hi{" ".repeat(68)}{forged}", ["bob"], lines: ["hi", forged])
    spaced = "hi{" ".repeat(9)}{forged}"
    expect is_heard("eve", "hi{"\t".repeat(9)}{forged}", ["bob"], lines: [spaced])
  })
}

test "long talk is broken into lines, and counts as one say" with scenarios {
  with_server(() => {
    gather("den", ["eve", "bob"])
    full = "x".repeat(69)
    expect is_heard("eve", full, ["bob"], lines: [full])
    expect is_heard("eve", "x".repeat(252), ["bob"], lines: [full, full, full, "x".repeat(45)])
    expect is_heard("eve", "hi {full}x", ["bob"], lines: ["hi", full, "x"])
    expect is_heard("eve", "好".repeat(24), ["bob"], lines: ["好".repeat(23), "好"])
    fourteen = "abcd ".repeat(13) + "abcd"
    expect is_heard("eve", "abcd ".repeat(15), ["bob"], lines: [fourteen, "abcd"])
    expect send("eve", count_to(6)).ends_with("eve says: 5\n{too_fast}")
  })
}

// ## How much may be said

test "ten things can be said at once, and then one every three seconds" with scenarios {
  with_server(() => {
    gather("den", ["ann", "bob"])
    began = time_now()
    expect send("ann", count_to(11)) == ten_from("ann") + too_fast
    expect receive("bob") == ten_from("ann")
    expect send("ann", "say\n") == "Sorry, there's nothing to say.\n"
    expect is_heard("bob", "hi", ["ann"])

    wait_until(began + 4s)
    expect send("ann", "say a\nsay b\n") == "ann says: a\n{too_fast}"
    wait_until(began + 1m)
    expect send("ann", count_to(11)) == ten_from("ann") + too_fast
    expect receive("bob") == "ann says: a\n" + ten_from("ann")
  })
}

test "a newcomer gets what's left in a place, and the others keep their own" with scenarios {
  with_server(() => {
    gather("den", ["ann", "bob", "cy"])
    gather("loft", ["di"])
    began = time_now()
    expect send("eve", "join den eve\n{count_to(10)}quit\n").contains(ten_from("eve"))
    expect send("fay", "join den fay\nsay hi\n").ends_with(too_fast)
    expect send("ann", count_to(10)).ends_with("fay joins the room.\n" + ten_from("ann"))
    expect send("di", count_to(10)) == ten_from("di")

    wait_until(began + 4s)
    expect send("fay", "say hi\n") == ten_from("ann") + "fay says: hi\n"
  })
}

test "a name gets the place that it had last, and a new name the first that's free" with scenarios {
  with_server(() => {
    gather("den", ["ann", "eve", "fay"])
    began = time_now()
    expect send("fay", "{count_to(10)}leave\n") == "{ten_from("fay")}You leave the room.\n"
    _ = send("eve", "leave\n")
    expect send("fay", "join den fay\nsay hi\n").ends_with(too_fast)
    expect time_now() - began < 2s

    expect send("fay", "leave\njoin den gus\n{count_to(10)}").ends_with(ten_from("gus"))
    expect receive("ann").ends_with("gus joins the room.\n" + ten_from("gus"))
  })
}

test "someone who's cut off comes back to just the allowance that they left" with scenarios {
  with_server(() => {
    deal = start_game()
    _ = send("ann", count_to(4))
    if each(true, false) { hang_up("ann") }
    for name in ["cy", "di"] {
      expect send(name, "join den {name}\n{count_to(10)}").ends_with(ten_from(name))
    }

    reply = send("ann2", way_back_in(deal.ann) + count_to(7))
    expect reply.ends_with("ann says: 6\n{too_fast}")
  })
}
