# Notes

## Rules that must always hold
1. A mark always bumps the shortest mark taller than itself.
2. No frame ever holds more marks than the frame before it.
3. Erasing from where the last chain ended restores the previous doorframes exactly, and returns the card just played.
4. The chain that I'm shown is what happened on the doorframes, with no bump left out.
5. No card is ever lost or duplicated, and an eraser goes only by being played.
6. Nobody moves out of turn or plays a card that they don't hold, and everyone scores just what they earned.
7. Nobody else sees my hand, nobody sees the deck, and nobody can hold up my game by leaving, going silent or not reading, or get me disconnected by flooding my room.
8. However long I waited for a game, I get my full time for each turn, and silence costs me my seat only by two missed turns in a row.
9. Someone who never types again is disconnected in the end, however many games the others start.
10. Nobody else is shown my key, nobody without it can take my seat or see my hand, and only one connection has a seat at a time.
11. While I'm away, nothing that a stranger does in my room stops me from coming back.
12. Nobody who's playing waits for someone who's away, and every game ends, however its players come and go.
13. What I say is heard only in my room, and under my own name.
14. Talking changes no card, score, seat or turn, and gains nobody time on a turn or a pause.
15. No stranger's talk costs me a turn or my connection, if I read 2 KB a second.
16. On an 80-column screen, every row of talk begins with its speaker's name.

## Other rules that a player would notice
- The deck has each height from 21 to 80 once, and three erasers.
- Everyone is dealt five numbers, and draws one after each play. Erasers that turn up on the way come free, and a card that an eraser returns makes the hand larger for the rest of the game.
- A game has 12 rounds for two players, 9 for three and 8 for four. The lead moves on by one seat each round, so with two players each takes two turns in a row.
- A chain that ends on frame N scores N. After every round, each frame's top mark scores 1 for its owner.
- The highest score wins, and a tie is shared.
- An erased mark goes to its owner's hand, whoever played the eraser.
- An eraser takes back no points and costs no turn. It restores only the doorframes and the card, and its player then goes on to play a number.
- An eraser may start on any frame that has more marks than the next one. Anywhere else would break rule 2.
- A player may use several erasers in one turn, but after the first has to name the frame.
- Seats go in the order of joining, and then to bots. They're red, blue, green and yellow.
- A room has four places, and ends once it has no members and no paused game. `rooms` lists the first 20 that have members and space, by name, and says how many more there are. A flood of it is about as harmless as one of `look`. That's for rule 8.
- A room is open to anyone. A stranger can take its free places, start a game, or come and go.
- Any member may start a game unless one is on. Someone who's alone gets one bot by default.
- Someone who joins during a game watches it, and is dealt into the next.
- `leave` and `quit` give up a seat and its place for good, away or not, and a bot finishes the game for that player. A player's name stays taken in that room until the game ends.
- After 90 seconds, a bot takes the turn. After two missed turns in a row, the player is away. Playing any card in between, even an eraser, starts that count again.
- At the deal, each person is told a key of ten letters and digits, for that seat in that game. It isn't shown again.
- A player is also away once their connection ends other than by `quit`, even if the server ended it. A bot plays for them, and their place is kept until the game ends. If they're still in the room, they see what a watcher sees, and their moves are refused.
- While a game is on, paused or not, joining under the name of a seat that can still be taken back gets "Sorry, that name has a seat there. Type back ROOM KEY, or join another room." That's so even if the room is full or busy, or the old connection looks open. Someone already in a room is told that first.
- `back ROOM KEY` takes a seat back from outside any room, with no missed turns, and makes its player the latest to join. It works while the old connection is open, which is then closed, and none of its remaining lines are run. The limit on arrivals doesn't apply.
- An away player who's still in the room types `back`, with their own room and key or with neither, and keeps their place in the order. Any other seat's key is a wrong key for them.
- A seat can be taken back five times in a game, counting moves from a connection that's still open. After that its key is refused, and a player who would be away loses the seat for good.
- When a player who has come back goes again and no card is played, the room is shown the prompt without the doorframes. That's for rule 7.
- A refused `back` tells a player that they have their seat. It tells anyone else in a room who gives a key, and isn't away, that they're already in a room. Otherwise it says only that there's no seat to go back to, even for a word that can't be a name or a key. `back` with one word after it isn't a command.
- While nobody is playing, a game pauses when the turn comes to an away player. A turn that ran out is played first. A paused game counts as on, and can be watched.
- Any player's return resumes a paused game, with a full 90 seconds for the turn. No other return restarts the clock.
- Bots finish a paused game ten minutes after the last person stopped playing, or once nobody is away. At most 1,000 games are paused at once, and bots finish any further one straight away. The room is told that a bot will finish the game for each player who was away.
- A card that arrives just too late is played for its player's new turn if that has already begun, and is refused otherwise.
- `say WORDS` tells everyone in the room "NAME says: WORDS", the speaker too, with no doorframes or prompt. Spaces at either end are dropped. Watchers and away players talk and listen like anyone else, and nothing is saved for those who come later.
- Each of a room's four places allows ten `say`s at once, and regains one every three seconds, up to ten. While the room lasts, no leaving, `join` or `back` refills a place, and nobody else can use the place of someone who's in the room or away. That's for rule 15. There's no mute.
- Someone who joins gets the place that was last held under their name, or else the first free one, with whatever is left of its allowance.
- `say` is refused outside a room, then if it has no words, and then if its place has none left. A refused one uses up nothing. It's still a command, so it ends a run of lines that aren't. It breaks the speaker's silence, and isn't a move.
- In what's said, a character that could move the cursor, start a new line or reverse the text is shown as U+FFFD, and so are bytes that aren't UTF-8. A tab is shown as a space. That's for rule 13.
- Long talk is broken into lines of at most 79 bytes as shown, each beginning "NAME says: ". Each takes as many whole words as fit, and the spaces at a break are dropped. A word too long for any line starts a new one, and is cut between characters (code points), as late as fits. It's still one `say`, and a listener gets all its lines together, or none. That's for rule 16.
- Someone who has 64 KB of output waiting misses what's said until they catch up, and isn't told so. The others still hear it. That's for rule 7.
- What's said isn't censored. Rules 7 and 10 don't stop a player from telling the room their own cards or key.
- Names of players and rooms are 1 to 16 letters (a to z) or digits. Case is ignored everywhere but in what's said.
- After a burst of 50 lines, a client is slowed to ten a second.
- A room takes 30 arrivals at once, and then five a second. Anyone beyond that is told to try again in a moment.
- Outside a game, a client is disconnected after 30 minutes of silence. Anything that it types restarts them, even part of a line, and being sent news doesn't.
- While a game is on, nobody is disconnected for silence who is playing in it, or who joined during it and is watching. When it ends, their 30 minutes start afresh.
- Someone who is away, or has lost the seat by missing turns, gets no fresh start from that game. They're disconnected 30 minutes after their last whole line, or after their last fresh start if that's later. If that time is already up, they get the news of that turn and then the goodbye. An away player's key still works after that. If they leave and join again under another name, they're a watcher like any other.
- Someone who closes their connection is gone within a minute, whatever they sent first. One who closes only its sending side, and still takes its replies, has all its lines run.
- In a game or not, a connection ends after a line of over 256 bytes, ten lines in a row that can't be read as commands, 100 in a row that are empty or only spaces, a minute in which it takes none of the output that's being sent, or once 64 KB of output is waiting for it, not counting what's said.
