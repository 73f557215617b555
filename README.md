# Marks on the Doorframe

A number card game for two to four players, served over TCP to any line-by-line client. Bots can fill the empty seats.

Each card is a height. Playing one puts your mark on the first doorframe, where it bumps the shortest mark taller than itself to the second, and so on through the house. You score the number of the frame where the chain ends, and after each round a point for each frame that you top. A rare eraser runs a chain backward, and returns a mark to its owner's hand.

    ann plays 30 and scores 3.
      frame 1: 30r bumps 45b
      frame 2: 45b bumps 50r
      frame 3: 50r lands on top
    Round 2 ends. Top marks: ann +1, bob +2.

      |     |     |     |
      |-55b |     |     |
      |-30r |-45b |-50r |
      +=====+=====+=====+=====
      1     2     3     4

## Running it

    stet build
    tmp/main --listen 127.0.0.1:7070

Connect with a client such as `nc 127.0.0.1 7070`. To play against two bots, type:

    join kitchen ann
    start 2

Friends join the same room before you start. Then use `play CARD` and `erase [FRAME]`. `rules` explains the game, `help` lists the commands, and `color on` paints each mark in its owner's color.

There are no accounts and no encryption, and games are kept only in memory.

## What's proved
These hold for the game's own state, in src/house.stet and src/game.stet.
- A mark always bumps the shortest mark taller than itself, and a chain ends only where there's nothing taller.
- No frame ever holds more marks than the frame before it.
- Erasing from where the last chain ended restores the previous doorframes exactly, and returns the card just played to its owner's hand.
- The chain that a move reports is exactly what changed on the doorframes. Putting it into words and drawing the frames are only tested.
- No numbered card is lost or duplicated by a deal, a play or an eraser, and everyone always has a number to play.
- A card can be played exactly when it's that seat's turn and the seat holds it. An eraser also needs a frame that it can start on. A refused move changes nothing. The order of the turns, and matching a connection to its seat, are only tested.
- A play scores the frame where its chain ends, a round scores one for each top mark, and nothing else changes a score. Naming the winner is only tested.

## What's only tested
The shuffle, the bots, rooms, commands, time limits, players who act at once or hang up, and that nobody is shown another's hand. Some indexes and sums are checked at run time. If one failed during a command, that command would change nothing and its connection would end.

## Where things are
In src/, from the inside out:
- **house** has the doorframes and their chains, with its lemmas in proofs/house.stet.
- **cards** and **game** have hands, turns and scores, and **bot** chooses moves.
- **sitting** seats people and bots at a game, **room** gathers them, and **lobby** holds all the rooms and each client's **outbox**.
- **command** reads what players type, and **board** and **view** write what they see.
- **talk** handles one connection, and **main** starts the server.
