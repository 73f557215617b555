import ./helpers { sitting_after }

test "a player sees the doorframes, the scores and their own hand" {
  expect draw(sitting_after([50, 45, 55, 30, 70]), 1, :plain) == """

      |     |     |     |
      |-70r |     |     |
      |-55b |     |     |
      |-30r |-45b |-50r |
      +=====+=====+=====+=====
      1     2     3     4

    Scores: ann (red) 7, bob (blue) 6.
    Your hand: 25 35 65 78 79 eraser eraser
    Round 3 of 12. Your turn: play CARD, or first erase FRAME (1, 3).
    """
}

test "the others see whose turn it is, but not that hand" {
  shown = sitting_after([50])
  waiting = "Round 1 of 12. Waiting for bob."
  expect draw(shown, 0, :plain).ends_with("bob (blue) 0.\nYour hand: 30 40 60 70 80\n{waiting}")
  expect draw(shown, none, :plain).ends_with("bob (blue) 0.\n{waiting}")
}

expect draw(sitting_after([]), 0, :plain).ends_with("Round 1 of 12. Your turn: play CARD.")
expect outcome(sitting_after([50])).starts_with("Game over: ann wins!")
expect outcome(sitting_after([])).starts_with("Game over: ann and bob share the win!")

fn narrate_move(edit shown: Sitting, seat: Seat, move: game.Move) -> Text {
  events = shown.make_move(seat, move)
  events.map(event => narrate(shown, event, :plain)).join("\n")
}

test "every bump is traced, forward and backward" {
  var shown = sitting_after([50, 45, 55])
  expect narrate_move(edit shown, 0, :play(30)) == """
    ann plays 30 and scores 3.
      frame 1: 30r bumps 45b
      frame 2: 45b bumps 50r
      frame 3: 50r lands on top
    Round 2 ends. Top marks: ann +1, bob +2.
    """

  expect narrate_move(edit shown, 0, :play(70)) == """
    ann plays 70 and scores 1.
      frame 1: 70r lands on top
    """

  expect narrate_move(edit shown, 1, :erase(2)) == """
    bob plays an eraser.
      frame 3: 50r comes off the top
      frame 2: 50r comes back and bumps 45b
      frame 1: 45b comes back and bumps 30r
      30 returns to ann's hand
    """
}
