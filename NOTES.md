# Notes

## Rules that must always hold
1. A mark always bumps the shortest mark taller than itself.
2. No frame ever holds more marks than the frame before it.
3. Erasing from where the last chain ended restores the previous doorframes exactly, and returns the card just played.
4. The chain that I'm shown is what happened on the doorframes, with no bump left out.
5. No card is ever lost or duplicated, and an eraser goes only by being played.
6. Nobody moves out of turn or plays a card that they don't hold, and everyone scores just what they earned.
7. Nobody else sees my hand, nobody sees the deck, and nobody can hold up my game by leaving, going silent or not reading, or get me disconnected by flooding my room.
8. However long I waited for a game, I get my full time for each turn, and silence costs me my seat only by two missed turns in a row.
9. Someone who never types again is disconnected in the end, however many games the others start.

## Other rules that a player would notice
- The deck has each height from 21 to 80 once, and three erasers.
- Everyone is dealt five numbers, and draws one after each play. Erasers that turn up on the way come free, and a card that an eraser returns makes the hand larger for the rest of the game.
- A game has 12 rounds for two players, 9 for three and 8 for four. The lead moves on by one seat each round, so with two players each takes two turns in a row.
- A chain that ends on frame N scores N. After every round, each frame's top mark scores 1 for its owner.
- The highest score wins, and a tie is shared.
- An erased mark goes to its owner's hand, whoever played the eraser.
- An eraser takes back no points and costs no turn. It restores only the doorframes and the card, and its player then goes on to play a number.
- An eraser may start on any frame that has more marks than the next one. Anywhere else would break rule 2.
- A player may use several erasers in one turn, but after the first has to name the frame.
- Seats go in the order of joining, and then to bots. They're red, blue, green and yellow.
- A room holds four people, and ends when its last member leaves. `rooms` lists the first 20 that have space, by name. It sorts them all on each call, which is fast enough.
- A room is open to anyone. A stranger can take its free places, start a game, or come and go.
- Any member may start a game unless one is on. Someone who's alone gets one bot by default.
- Someone who joins during a game watches it, and is dealt into the next.
- A bot finishes the game for a player who leaves or is disconnected. They can't take the seat back, and their name stays taken in that room until the game ends.
- After 90 seconds, a bot takes the turn. After two missed turns in a row, it keeps the seat. Playing any card in between, even an eraser, starts that count again.
- A card that arrives just too late is played for its player's new turn if that has already begun, and is refused otherwise.
- Names of players and rooms are 1 to 16 letters (a to z) or digits. Case is ignored everywhere.
- After a burst of 50 lines, a client is slowed to ten a second.
- A room takes 30 arrivals at once, and then five a second. Anyone beyond that is told to try again in a moment.
- Outside a game, a client is disconnected after 30 minutes of silence. Anything that it types restarts them, even part of a line, and being sent news doesn't.
- While a game is on, nobody is disconnected for silence who holds a seat in it, or who joined during it and is watching. When it ends, their 30 minutes start afresh.
- Someone whose seat has gone to a bot for two missed turns gets no fresh start from that game. They're disconnected 30 minutes after their last whole line, or after their last fresh start if that's later. If that time is already up, they get the news of that turn and then the goodbye. If they leave and join again under another name, they're a watcher like any other.
- In a game or not, a connection ends after a line of over 256 bytes, ten lines in a row that can't be read as commands, a minute in which it takes none of the output that's being sent, or once 64 KB of output is waiting for it.
