// Games that wait, since nobody is playing them.
import server/scenarios { wait }
import ../main { with_server }
import ./helpers {
  Deal, connect_and_send, doze_off, gather, hang_up, no_seat, plays_in, receive, send, start_alone,
  start_game, wait_until,
}
import /test/transcript { hand_in, way_back_in }

// Ann and bob both hang up, and she's back at two minutes.
fn resume_without_bob() -> Deal {
  deal = start_game()
  hang_up("ann")
  hang_up("bob")
  expect send("cy", "join den cy\n").ends_with("Round 1 of 12. Paused until a player is back.\n")

  wait_until(deal.began + 2m)
  reply = connect_and_send("ann", way_back_in(deal.ann))
  expect reply.starts_with("ann is back.\nbob plays ") and reply.count("Scores: ") == 1
  expect plays_in(reply).map(play => "{play.cut(' ').0}") == ["bob", "bob"]
  expect reply.contains("\nRound 2 of 12. Your turn: play CARD")
  expect receive("cy").ends_with("Round 2 of 12. Waiting for ann.\n")
  deal
}

test "someone who plays alone has ten minutes to come back, and then a full turn" with scenarios {
  with_server(() => {
    (began, dealt) = start_alone("start 2\n")
    wait_until(began + 10s)
    hang_up("ann")
    expect connect_and_send("bob", "rooms\n").starts_with("No room has space.")

    wait_until(began + 10m)
    reply = connect_and_send("ann", way_back_in(dealt))
    expect hand_in(reply) == hand_in(dealt) and not reply.contains("|-")
    expect reply.ends_with("Round 1 of 9. Your turn: play CARD.\n")

    wait_until(began + 11m + 25s)
    if each(true, false) {
      card = hand_in(dealt)[0]
      expect send("ann", "{card}\n").starts_with("ann plays {card} ")
    } else {
      wait(7s)
      expect receive("ann").starts_with("ann is out of time")
    }
  })
}

test "after ten minutes, a paused game and its empty room are gone" with scenarios {
  with_server(() => {
    (began, dealt) = start_alone("start 2\n")
    wait_until(began + 10s)
    hang_up("ann")
    wait_until(began + 10m + 20s)
    expect connect_and_send("ann", way_back_in(dealt)) == no_seat
    expect send("ann", "join loft ann\n")
      == "ann joins the room.\nIn loft: ann.\nType start when everyone is here.\n"
  })
}

test "a game pauses once the second missed turn has been played" with scenarios {
  with_server(() => {
    (began, _) = start_alone("start\n")
    wait_until(began + 3m + 4s)
    heard = receive("ann")
    expect plays_in(heard).count(play => play.starts_with("ann ")) == 2
    expect heard.ends_with("Round 3 of 12. Paused until a player is back.\n")

    wait_until(began + 5m)
    expect send("ann", "play 40\n") == "Sorry, a bot has your seat. Type back.\n"
    if each(true, false) {
      expect send("ann", "back\n").contains("\nRound 3 of 12. Your turn: play CARD")
    } else {
      wait_until(began + 12m + 58s)
      expect receive("ann") == ""
      wait_until(began + 13m + 4s)
      ending = receive("ann")
      expect ending.starts_with("A bot will finish the game for ann.\n")
        and ending.contains("Game over")
      expect send("ann", "back\n") == no_seat
    }
  })
}

test "any player's return resumes a game, and the others can still come back" with scenarios {
  with_server(() => {
    deal = resume_without_bob()
    expect connect_and_send("bob", way_back_in(deal.bob)).ends_with("Waiting for ann.\n")
  })
}

test "a game pauses again for someone who's away when the last player leaves" with scenarios {
  with_server(() => {
    deal = resume_without_bob()
    _ = send("ann", "leave\n")
    expect receive("cy").ends_with("Round 3 of 12. Paused until a player is back.\n")
    for wrong in [
      way_back_in(deal.ann),
      "back den 0123456789\n",
      way_back_in(deal.bob).replace(" den ", " loft "),
    ] {
      expect send("ann", wrong) == no_seat
    }

    wait_until(deal.began + 11m + 58s)
    expect receive("cy") == ""
    wait_until(deal.began + 12m + 4s)
    expect receive("cy").contains("Game over: ")
    expect connect_and_send("bob", way_back_in(deal.bob)) == no_seat
  })
}

test "strangers can't end a pause, or make it longer" with scenarios {
  with_server(() => {
    (began, dealt) = start_alone("start\n")
    hang_up("ann")
    wait_until(began + 9m)
    expect send("cy", "join loft cy\nstart\n").ends_with("Sorry, a game is already on.\n")
    expect send("cy", "rooms\n") == "In loft: cy. A game is on.\n"
    if each(true, false) { hang_up("cy") } else { _ = send("cy", "leave\n") }

    is_in_time = each(true, false)
    wait_until(began + if is_in_time { 9m + 58s } else { 10m + 3s })
    expect (connect_and_send("ann", way_back_in(dealt)) != no_seat) == is_in_time
  })
}

test "giving up a seat doesn't make a pause longer, and ends it if nobody else is away"
    with scenarios {
  with_server(() => {
    deal = doze_off()
    is_bob_away = each(true, false)
    if is_bob_away { hang_up("bob") } else { _ = send("bob", "quit\n") }
    gather("den", ["cy"])
    wait(5m)
    _ = send("ann", "leave\n")
    expect receive("cy").contains(if is_bob_away { "Paused until" } else { "Game over: " })
    wait(5m + 2s)
    expect receive("cy").contains("Game over: ") == is_bob_away
    expect connect_and_send("bob2", way_back_in(deal.bob)) == no_seat
  })
}

test "a return that races the end of a pause gets the game as it was, or is refused"
    with scenarios {
  with_server(() => {
    (_, dealt) = start_alone("start\n")
    hang_up("ann")
    wait(9m + 59s + Duration.from_ms(each(0..20) * 100))
    reply = simulate(only: [], () => connect_and_send("ann", way_back_in(dealt)))
    wait(5s)
    expect reply == no_seat or reply.ends_with("Round 1 of 12. Your turn: play CARD.\n")
    expect receive("ann") == ""
  })
}
