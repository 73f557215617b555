# Notes

## Rules that must always hold
1. A mark always bumps the shortest mark taller than itself.
2. No frame ever holds more marks than the frame before it.
3. Erasing from where the last chain ended restores the previous doorframes exactly, and returns the card just played.
4. The chain that I'm shown is what happened on the doorframes, with no bump left out.
5. No card is ever lost or duplicated, and an eraser goes only by being played.
6. Nobody moves out of turn or plays a card that they don't hold, and everyone scores just what they earned.
7. Nobody can hold up my game or drive me out of it. While I'm playing, nobody holds me up by leaving, going silent or not reading, and I never wait for someone who's away. Every game ends, however its players come and go. No flood in my room gets me disconnected, and if I read 2 KB a second, no stranger's talk costs me a turn or my connection.
8. However long I waited for a game, I get my full time for each turn, and silence costs me my seat only by two missed turns in a row.
9. Someone who never types again is disconnected in the end, however many games the others start.
10. Nobody sees the deck, and nobody else is shown my hand or my key. Nobody without that key can take my seat, and only one connection has a seat at a time.
11. While I'm away, nothing that a stranger does in my room stops me from coming back.
12. What I say is heard only in my room, and on an 80-column screen, every row of it begins with my own name.
13. Talking changes no card, score, seat or turn, and gains nobody time on a turn or a pause.

## Other rules that a player would notice

### Cards and turns
- The deck has each height from 21 to 80 once, and three erasers.
- Everyone is dealt five numbers, and draws one after each play. Erasers that turn up on the way come free, and a card that an eraser returns makes the hand larger for the rest of the game.
- A game has 12 rounds for two players, 9 for three and 8 for four. The lead moves on by one seat each round, so with two players each takes two turns in a row.
- Players who tie for the highest score share the win.
- An eraser takes back no points and costs no turn. It restores only the doorframes and the card, and its player then goes on to play a number.
- An eraser may start on any frame that has more marks than the next one. Anywhere else would break rule 2.
- A player may use several erasers in one turn, but after the first has to name the frame.
- Playing any card, even an eraser, starts the count of missed turns again.
- A card that arrives just too late is played for its player's new turn if that has already begun, and is refused otherwise.

### Rooms
- Names of players and rooms are 1 to 16 letters (a to z) or digits. Case is ignored everywhere but in what's said.
- A room has four places, and ends once it has no members and no paused game.
- `rooms` lists the first 20 that have members and space, by name, and says how many more there are. A flood of it is about as harmless as one of `look`. That's for rule 8.
- A room takes 30 arrivals at once, and then five a second. Anyone beyond that is told to try again in a moment.
- Any member may start a game unless one is on. Someone who's alone gets one bot by default.
- Seats go in the order of joining, and then to bots. They're red, blue, green and yellow.
- Someone who joins during a game watches it, and is dealt into the next.
- `leave` and `quit` give up a seat and its place for good, away or not, and a bot finishes the game for that player. A player's name stays taken in that room until the game ends.

### Being away, and coming back
- A key is ten letters and digits, and is for one seat in one game. It isn't shown again after the deal.
- A player is cut off once their connection ends other than by `quit`, even if the server ended it. An away player's place is kept until the game ends. If they're still in the room, they see what a watcher sees, and their moves are refused.
- While a game is on, paused or not, joining under the name of a seat that can still be taken back gets "Sorry, that name has a seat there. Type back ROOM KEY, or join another room." That's so even if the room is full or busy, or the old connection looks open. Someone already in a room is told that first.
- `back ROOM KEY` takes a seat back from outside any room, with no missed turns, and makes its player the latest to join. It works while the old connection is open, which is then closed, and none of its remaining lines are run. The limit on arrivals doesn't apply.
- An away player who's still in the room types `back`, with their own room and key or with neither, and keeps their place in the order. Any other seat's key is a wrong key for them.
- Moving a seat from a connection that's still open counts as one of its five returns. After the fifth, its key is refused, and a player who would be away loses the seat for good.
- When a player who has come back goes again and no card is played, the room is shown the prompt without the doorframes. That's for rule 7.
- A refused `back` tells a player that they have their seat. It tells anyone else in a room who gives a key, and isn't away, that they're already in a room. Otherwise it says only that there's no seat to go back to, even for a word that can't be a name or a key. `back` with one word after it isn't a command.

### Pauses
- While nobody is playing, a game pauses when the turn comes to an away player. A turn that ran out is played first. A paused game counts as on, and can be watched.
- Any player's return resumes a paused game, with a full 90 seconds for the turn. No other return restarts the clock.
- Bots finish a paused game ten minutes after the last person stopped playing, or once nobody is away. The room is told that a bot will finish the game for each player who was away.

### Talk
- `say WORDS` tells everyone in the room "NAME says: WORDS", the speaker too, with no doorframes or prompt. Spaces at either end are dropped. Away players talk and listen like anyone else, and nothing is saved for those who come later.
- The allowance of ten `say`s belongs to each of a room's four places, and never grows past ten. While the room lasts, no leaving, `join` or `back` refills a place, and nobody else can use the place of someone who's in the room or away. That's for rule 7.
- Someone who joins gets the place that was last held under their name, or else the first free one, with whatever is left of its allowance.
- `say` is refused outside a room, then if it has no words, and then if its place has none left. A refused one uses up nothing. It's still a command, so it ends a run of lines that aren't. It breaks the speaker's silence, and isn't a move.
- In what's said, a character that could move the cursor, start a new line or reverse the text is shown as U+FFFD, and so are bytes that aren't UTF-8. A tab is shown as a space. That's for rule 12.
- Each line of long talk begins "NAME says: ", and takes as many whole words as fit in 79 bytes as shown, and the spaces at a break are dropped. A word too long for any line starts a new one, and is cut between characters (code points), as late as fits. It's still one `say`, and a listener gets all its lines together, or none. That's for rule 12.
- Someone who has 64 KB of output waiting misses what's said until they catch up, and isn't told so. The others still hear it. That's for rule 7.

### Silence
- Outside a game, a client is disconnected after 30 minutes of silence. Anything that it types restarts them, even part of a line, and being sent news doesn't.
- While a game is on, nobody is disconnected for silence who is playing in it, or who joined during it and is watching. When it ends, their 30 minutes start afresh.
- Someone who is away, or has lost the seat by missing turns, gets no fresh start from that game. They're disconnected 30 minutes after their last whole line, or after their last fresh start if that's later. If that time is already up, they get the news of that turn and then the goodbye. An away player's key still works after that. If they leave and join again under another name, they're a watcher like any other.

### Connections
- After a burst of 50 lines, a client is slowed to ten a second.
- Someone who closes their connection is gone within a minute, whatever they sent first. One who closes only its sending side, and still takes its replies, has all its lines run.
- In a game or not, a connection ends after ten lines in a row that can't be read as commands, a minute in which it takes none of the output that's being sent, or once 64 KB of output is waiting for it, not counting what's said.
- A line with a bad name or number counts toward those ten, and an empty line neither counts nor starts the count again. A line of only spaces is empty.
