# Marks on the Doorframe

This is a server for a number card game for two to four players. You play it over TCP, with any client that sends lines of text, and bots can fill the empty seats.

Each card is a height. Playing one puts your mark on the first doorframe, where it bumps the shortest mark taller than itself to the second, and so on through the house. You score the number of the frame where the chain ends, and after each round a point for each frame that you top. The highest score wins. A rare eraser runs a chain backward, and returns a mark to its owner's hand, whoever plays it.

## Running it

Build the server, and start it:

    stet build
    tmp/main --listen 127.0.0.1:7070

In another terminal, connect to it with a client such as `nc 127.0.0.1 7070`.

## Playing a game

Here Ann begins a game against one bot. She types the three lines that are marked with `>`, without that mark.

    Marks on the Doorframe
    Type join ROOM NAME to play, rules to learn how, or help for the commands.
    > join kitchen ann
    ann joins the room.
    In kitchen: ann.
    Type start when everyone is here.
    > start
    A new game begins: ann (red), gran-bot (blue).
    If you're cut off, connect again and type: back kitchen k3lqz4fkjy

      |
      +=====
      1

    Scores: ann (red) 0, gran-bot (blue) 0.
    Your hand: 30 34 35 38 53
    Round 1 of 12. Your turn: play CARD.
    > play 38
    ann plays 38 and scores 1.
      frame 1: 38r lands on top
    gran-bot plays 69 and scores 1.
      frame 1: 69b lands on top
    Round 1 ends. Top marks: ann +0, gran-bot +1.
    gran-bot plays 66 and scores 2.
      frame 1: 66b bumps 69b
      frame 2: 69b lands on top

      |     |     |
      |-66b |     |
      |-38r |-69b |
      +=====+=====+=====
      1     2     3

    Scores: ann (red) 1, gran-bot (blue) 4.
    Your hand: 30 34 35 53 79
    Round 2 of 12. Your turn: play CARD.

Your deal will be different, so play a card from your own hand in place of 38. The key after `back kitchen` changes with the deal, and so do your hand and everything after your first card: the bot's moves, the chains, the doorframes and the scores. A mark such as `38r` is red's, at 38 inches.

To play with friends, have them join your room before you start. `start 2` adds two bots. If you hold an eraser, `erase` undoes the last chain and `erase FRAME` starts from that frame. `say WORDS` talks to everyone in your room, whether you're playing or watching, and `color on` paints each mark in its owner's color. `rules` explains the game, and `help` lists all the commands.

You have 90 seconds for a turn, and then a bot takes it. If you miss two in a row, or you're cut off, you're *away*, and a bot plays for you until you come back. To do that, type `back ROOM KEY` on a new connection, or just `back` if you're still in the room. You can come back five times in a game. While nobody is playing, the game pauses for up to ten minutes.

## Limits

- There are no accounts and no encryption, and games are kept only in memory. Anyone can join a room that has space, and nobody can be muted or put out.
- At most 1,000 games are paused at once, and bots finish any more. There's no limit by address, since a household shares one, so one client can use up all 1,000.
- A line of over 256 bytes ends your connection, and so do a hundred empty lines in a row. A line leaves 252 bytes for what you say, which is fewer characters in many languages: 84 in Chinese.
- You can say ten things at once, and then one every three seconds. Nothing stops you from saying your own cards or key.
- Long talk is broken into lines that fit 80 columns, each under your name. A narrower screen can still wrap them, so that a row looks like someone else's.

NOTES.md has the finer rules.

## What's proved

`stet prove` shows that everything in this section holds for every input. The proofs cover one room and its game, talk, and the order of the list of rooms. Apart from talk, they don't cover the lobby, which connects clients to rooms. The next section says where they stop.

**The doorframes follow the rules.** A mark always bumps the shortest mark taller than itself, and no frame ever holds more marks than the frame before it. Erasing from where the last chain ended restores the previous doorframes exactly, and returns the card just played. The chain that a move reports is exactly what changed.

**Cards, turns and scores add up.** No card is lost or duplicated, and an eraser goes only by being played. A number can be played exactly when it's that seat's turn and the seat holds it, and a refused move changes nothing. Everyone has one turn in each round, and scores just what they earned. The winners are the seats with the highest score.

**Your seat is yours.** A client can move only for the seat that it was dealt or has taken back. A bot plays your cards only if you leave, are away or run out of time. Someone who never had a seat in a game that's on can't change it or its keys by joining, leaving, moving or trying to start another.

**Nobody waits for a player who has gone.** While anyone is playing, a game waits only for someone who is playing. A bot's move is always allowed, and its turn always ends. Once the server finds that a turn has run out, it gets played, and once it finds that a pause has, the game ends. A member's deal, move, leaving or return can't panic in the room, and nor can a missed turn or the end of a pause.

**You can come back.** If you're cut off while playing, your seat is kept, unless you've come back five times. From outside the room, a key works exactly when its game is on and its seat can still be taken back, whoever is in the room. It gets just that seat, which the old client loses. At just the same times, the room refuses a `join` under that name as having a seat.

**Talk is only talk.** Passing it on changes no game, and no clock of a turn or a pause. It's sent to nobody outside the room, and doesn't count toward the 64 KB of waiting output at which a client is disconnected. Every line begins with the speaker's own name, is at most 79 bytes, and has no tab, carriage return or escape. No leaving, `join` or `back` refills a place's allowance, and a newcomer never gets the place of someone who's there or away.

**A room shows no secrets.** A room's screen, its news, the prompt and the reason for refusing a move are the same whatever the deck, the other hands and the other keys are. In a game with no bots and nobody away, a move tells the others nothing about what its player holds or draws, beyond the card played.

## What's only tested

`stet test --scripts` tries everything in this section, on chosen and random examples. None of it is proved.

**The lobby and the connections.** Tests check that each line reaches its sender's room as the right command, and that each reply goes to the right client. They check the limits on a connection and on paused games, and which rooms are kept and listed. Their players act at once, race the clock, hang up, stop reading and flood a room.

**What players see.** The proofs of a move stop at the game itself. Tests check that the room then keeps the move, and reports all of it and of the bots' moves. They follow random games from the text alone, to see that the traces, the drawing, the scores and the winner agree.

**Time.** Tests check that turns and pauses run out at the right time, and that a bot plays just one turn after a first miss. They check who is disconnected for silence, and when, and that someone who hangs up is gone within a minute.

**Coming back.** The proofs go by the room's record of each seat's key and returns, so the limit of five is proved only as far as that count is right. Tests check that it is, and that a seat keeps the key that was told at the deal. They also cover `back` in the room and any key that's typed with it, the order of the refusals, and the closing of the old connection. They check that `leave` and `quit` give up a seat and a hang-up doesn't, also for a player who's already away.

**Talk.** Tests check that everyone in the room hears all the words, where the lines break, and that other unsafe characters are replaced. They check that each `say` uses up one of the ten, that a room keeps its places while it lasts, and that a `say` does nothing else but break its speaker's silence. No flood of talk that they try costs a turn to someone who reads 2 KB a second.

**Secrets.** To check that no line which the lobby sends gives away a card, even with bots or someone away, tests replay random games with the unseen cards moved around, and compare every byte. A bot's choice of card does say something about its hand, as a person's would. Nothing checks whether the time that a reply takes gives anything away.

**Chance and speed.** Tests check that the shuffle is even, that keys are random and differ, and that bots play well. On the built server, no command takes much longer than `look` among 4,000 rooms. slow/rooms_flood.stet, which you run by hand, plays a turn during a flood from 14,000 connections.

## What's checked as it runs

The server checks that a client is in the room that it acts on and joins it only once, and that a room with space has a free place. It also checks the lobby's lookups, and some indexes in the wording. If one of those failed during a command, that command would change nothing and its connection would end.

## Where things are

The program is in src/. From the inside out:

- **house** has the doorframes and their chains.
- **cards** and **game** have hands, turns and scores, **bot** chooses moves, and **sitting** seats people and bots at a game.
- **room** gathers players, and keeps each seat's **key**. Its parts in room/ are its members, returns, play and clock, and the rules that its claims are stated in.
- **talk** decides how much may be said from a room's places, and breaks it into lines.
- **lobby** holds all the rooms, a **directory** of those with space, and each client's **outbox** and **silence**. It runs each command, through its parts in lobby/: clients, rooms, returns, talking, the steps that follow changes to a room, and deadlines.
- **command** reads what players type, and **board** and **view** write what they see. **secrecy** proves that this gives away no hidden card or key.
- **session** handles one connection, and **main** starts the server.

The lemmas of house and room are in src/proofs/. The proofs/ at the top holds what the prover saved from its longer searches.

A module's tests are in it, or in the .tests file beside it or its part. src/scenes/ has a file for each subject, whose tests run the whole server on a simulated network and clock. test/run.stet tries the built server on real sockets, and test/transcript.stet reads hands and keys out of the output for all of them.
