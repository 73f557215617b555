# Marks on the Doorframe

A number card game for two to four players, served over TCP to any line-by-line client. Bots can fill the empty seats.

Each card is a height. Playing one puts your mark on the first doorframe, where it bumps the shortest mark taller than itself to the second, and so on through the house. You score the number of the frame where the chain ends, and after each round a point for each frame that you top. A rare eraser runs a chain backward, and returns a mark to its owner's hand.

    ann plays 30 and scores 3.
      frame 1: 30r bumps 45b
      frame 2: 45b bumps 50r
      frame 3: 50r lands on top
    Round 2 ends. Top marks: ann +1, bob +2.

      |     |     |     |
      |-55b |     |     |
      |-30r |-45b |-50r |
      +=====+=====+=====+=====
      1     2     3     4

## Running it

    stet build
    tmp/main --listen 127.0.0.1:7070

Connect with a client such as `nc 127.0.0.1 7070`. To play against two bots, type:

    join kitchen ann
    start 2

Friends join the same room before you start. Then use `play CARD` and `erase [FRAME]`. `rules` explains the game, `help` lists the commands, and `color on` paints each mark in its owner's color.

`say WORDS` talks to everyone in your room, at any time, whether you're playing or watching. You can say ten things at once, and then one every three seconds. Long talk is broken into lines that fit 80 columns, each under your name. A screen under 80 columns can still wrap them, so that a row looks like someone else's.

A line of over 256 bytes ends your connection. That leaves 252 for what you say, which is fewer characters in many languages: 84 in Chinese. A hundred empty lines in a row end it too.

At the deal you're told a key. If you're cut off, or miss two turns in a row, a bot plays for you until you type `back ROOM KEY` on a new connection, or just `back` in the room. You can do that five times in a game. While nobody is playing, the game pauses for up to ten minutes. At most 1,000 games are paused at once, and bots finish any more. There's no limit by address, since a household shares one, so one client can use up all 1,000.

There are no accounts and no encryption, and games are kept only in memory.

## What's proved
The proofs cover one room and its game, and the order of the list of rooms. Apart from talking, they don't cover the lobby, which connects clients to rooms. So it's only tested that a command reaches its sender's room as theirs, and that each reply goes to the right client. The rules of a move are proved in the game itself. That the room then keeps the move, and reports all of it, is only tested.

**The doorframes**
- A mark always bumps the shortest mark taller than itself, and a chain ends only where there's nothing taller.
- No frame ever holds more marks than the frame before it.
- After any play but a game's last, the next player may use an eraser that they hold, with no frame or with the one where the chain ended. That restores the previous doorframes exactly, and returns the card just played to its player's hand.
- The chain that each move reports is exactly what changed on the doorframes. Collecting those of several bot moves, putting them into words and drawing the frames are only tested.

**Cards, turns and scores**
- A deck has each height once, and three erasers. No card is lost or duplicated by a deal or a move, an eraser goes only by being played, and everyone always has a number to play.
- A played card leaves its player's own hand, what's drawn goes there, and no other hand changes. An eraser changes only its player's erasers and the numbers of the mark's owner.
- A card can be played exactly when it's that seat's turn and the seat holds it. An eraser also needs a frame that it can start on. A refused move changes nothing.
- Turns go round the table, everyone has one in each round, the lead moves on by one seat, and a game has 12, 9 or 8 rounds.
- A play scores the frame where its chain ends, a round scores one for each top mark, and nothing else changes a score. The winners are exactly the seats with the highest score. Printing their names is only tested.

**Seats and bots**
- A client can make just the moves of the seat that it was dealt or has taken back, and none while it's away or once a bot has that seat. A bot plays nobody's cards unless they leave, are away or run out of time. That it plays just the one turn after a first miss is only tested.
- A bot's move is always allowed, and its turn always ends.
- While anyone is playing, a game waits only for someone who is playing and in the room. Otherwise it waits only for someone who can still come back.
- Once the server finds that a turn has run out, the turn gets played. Once it finds that a pause has run out, the game ends. That it finds them at the right time is only tested.
- During a game, a room marks everyone who is playing as free to stay silent. That the lobby then doesn't disconnect them for silence is only tested.
- A deal, a move, a member's leaving, a missed turn, a return and the end of a pause can't panic in the room or its game.

**Coming back**

These rules go by the room's record of each seat's key, and of how often it has been taken back. It's only tested that a seat keeps the key that was told at the deal, and that the count stays right through the game. So the limit of five returns is proved only as far as that count is right.

- From outside a room, a seat's key works exactly when its game is still on, and the seat hasn't gone to a bot for good or been taken back five times. Who is in the room, and the limit on arrivals, make no difference. The room never has more than four members.
- A room refuses a `join` as having a seat there exactly when that name's seat can still be taken back, even if the room is full. The wording, and that someone already in a room is told that first, are only tested.
- A key gets just its own seat, and whichever client had that seat no longer does. No client plays two seats. That the lobby closes the old connection is only tested.
- Without a key, a client can take back only the seat that it last had. That this works, and the check of a key that's typed in the room, are only tested.
- Someone who is cut off while playing keeps their seat, unless they've come back five times. Someone who gives it up while playing loses it for good. The same for a player who's already away is only tested, as is that `leave` and `quit` give up a seat and a hang-up doesn't.
- During a game, someone who never had a seat in it changes neither the game nor its keys by joining, leaving, moving or trying to start another. That the lobby keeps a paused game's room is only tested.

**Talking**
- Passing on what's said changes no game, no clock of a turn or a pause, and nothing in any room but the allowance of the speaker's own place. That a `say` line does nothing else but break its speaker's silence is only tested.
- Nobody outside the speaker's room is sent it, and a refused `say` is sent to nobody. It's refused just when it has no words, its speaker is in no room, or their place has no allowance left, and then it uses up nothing. That everyone in the room gets it, with all its words, is only tested.
- No leaving, `join` or `back` changes what's left in a place, and a newcomer never gets the place of someone who's there or away. That each `say` uses up one of the ten, and that the lobby keeps a room's places while it lasts, are only tested.
- Every line that's heard begins with the speaker's own name, is at most 79 bytes, and has no tab, carriage return or escape. That other unsafe characters are replaced too, and where the lines break, are only tested.
- Talk doesn't count toward the 64 KB of waiting output at which a client is disconnected. A `say` is left out whole for a listener who would have over 64 KB waiting with it.

**The list of rooms**
- The list holds just the names that were added and not removed, and gives their count and the first few in order. That the lobby keeps just the rooms with members and space in it is only tested.

**Secrets**
- A room's screen, its news, the prompt and the reason for refusing a move are the same whatever is in the deck and in other people's hands, and whatever their keys are. A key is put into words only in the news. Players can still `say` their own cards or key.
- In a game with no bots and nobody away, a player's move tells the others nothing about what they hold or draw, beyond the card played. Otherwise that's only tested, and a bot's choice of card does say something about its hand, as a person's would.
- Apart from applying the rules, hands are read only to show a player their own, and to choose a bot's move.

## What's only tested
- That no line which the lobby sends gives away a hidden card. Random games are replayed with the unseen cards moved around, and every byte is compared. Nothing checks how long a reply takes.
- That the traces, the drawing, the scores and the winner agree, by following random games from their text alone.
- That the shuffle is even, that keys are random and differ, and that bots play well.
- That no command takes much longer than `look` among 4,000 rooms, on the built server. slow/rooms_flood.stet also plays a turn during a flood from 14,000 connections.
- Commands, which room a client is in, and the limits on a connection.
- Who is disconnected for silence, and when. Random players, watchers and sleepers are followed for 100 minutes, and each goodbye is checked against the rules.
- The refusals of `back`, the clocks around a return, and the limit of 1,000 paused games. A random crowd comes, goes and talks, and is checked against a model of the rules for seats, keys, places and clocks.
- That no flood of talk costs a turn to someone who reads 2 KB a second. Random crowds say all that they can, and that reader is never 30 seconds behind.
- That someone who hangs up is gone within a minute, behind random runs of any kind of line.
- Players who act or talk at once, race the clock, hang up, stop reading or flood a room.

## What's checked at run time
That a client is in the room that it acts on and joins it only once, that a room with space has a free place, the lobby's lookups, and some indexes in the wording. If one failed during a command, that command would change nothing and its connection would end.

## Where things are
In src/, from the inside out:
- **house** has the doorframes and their chains, with its lemmas in proofs/house.stet.
- **cards** and **game** have hands, turns and scores, and **bot** chooses moves.
- **sitting** seats people and bots at a game, **room** gathers them and keeps each seat's **key** and what may be said from its **places**, and **lobby** holds all the rooms, a **directory** of those with space, and each client's **outbox** and **silence**.
- **command** reads what players type, and **board** and **view** write what they see.
- **secrecy** proves that what they see gives away no hidden card or key.
- **talk** handles one connection, and **main** starts the server.
