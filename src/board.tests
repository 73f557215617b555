import ./helpers { sitting_after }

test "a player sees the doorframes, the scores and their own hand" {
  expect draw(sitting_after([50, 45, 55, 30, 70]), 1) == """

      |     |     |     |
      |-70r |     |     |
      |-55b |     |     |
      |-30r |-45b |-50r |
      +=====+=====+=====+=====
      1     2     3     4

    Scores: ann (red) 7, bob (blue) 6.
    Your hand: 25 35 65 78 79 eraser eraser
    Round 3 of 12. Your turn: play CARD, or first erase FRAME (1, 3).
    """
}

test "the others see whose turn it is, but not that hand" {
  shown = sitting_after([50])
  waiting = "Round 1 of 12. Waiting for bob."
  expect draw(shown, 0).ends_with("bob (blue) 0.\nYour hand: 30 40 60 70 80\n{waiting}")
  expect draw(shown, none).ends_with("bob (blue) 0.\n{waiting}")
}

expect draw(sitting_after([]), 0).ends_with("Round 1 of 12. Your turn: play CARD.")
expect outcome(sitting_after([50])).starts_with("Game over: ann wins!")
expect outcome(sitting_after([])).starts_with("Game over: ann and bob share the win!")
