// The 90 seconds that a turn may take.
import server/scenarios { wait }
import ../main { with_server }
import ./helpers { plays_in, receive, send, start_game }
import /test/transcript { hand_in }

test "a bot plays a turn after 90 seconds, whatever else is typed meanwhile" with scenarios {
  with_server(() => {
    (anns, _) = start_game().hands()
    wait(60s)
    _ = send("ann", "{anns[0]}\n")
    wait(85s)
    _ = send("bob", "look\nplay 1\n")
    _ = send("cy", "join den cy\n")
    expect receive("ann") == "cy joins the room.\n"

    wait(6s)
    output = receive("ann")
    expect output.starts_with("bob is out of time, so a bot takes the turn.\nbob plays ")
    expect output.ends_with("Round 2 of 12. Waiting for bob.\n")
  })
}

test "a play that races the clock takes the turn once, or is refused" with scenarios {
  with_server(() => {
    (anns, _) = start_game().hands()
    wait(89s + Duration.from_ms(each(0..20) * 100))
    reply = simulate(only: [], () => send("ann", "{anns[0]}\n"))
    wait(5s)

    heard = receive("bob")
    was_late = reply.contains("Sorry, it isn't your turn.")
    expect plays_in(heard).size == 1 and heard.count("Round 1 of 12. Your turn: play CARD") == 1
    expect heard.count("is out of time") == Int(was_late)
    expect was_late or plays_in(heard) == ["ann plays {anns[0]}"]
  })
}

test "a card that's too late is played for its player's new turn, if that has begun"
    with scenarios {
  with_server(() => {
    (anns, _) = start_game().hands()
    _ = send("ann", "{anns[0]}\n")
    wait(92s)

    // Bob has missed the first round's last turn, and leads the second.
    card = hand_in(receive("bob"))[0]
    reply = send("bob", "{card}\n")
    expect reply.starts_with("bob plays {card} ")
    expect reply.ends_with("Round 2 of 12. Waiting for ann.\n")
  })
}

test "a game ends even if everyone goes silent" with scenarios {
  with_server(() => {
    _ = start_game()
    wait(7m)
    expect receive("ann").ends_with("Paused until a player is back.\n")
    wait(10m)
    expect receive("ann").contains("Game over: ")
  })
}
