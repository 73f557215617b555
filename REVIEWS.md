# Reviews

## 2027-01-09, at bd2db05
One bug was found. Everything here was tried on the built server, over loopback and in real time.

### Bug: a stranger's talk disconnects a slow player who never stops reading
**Input.** Ann and Bob join den, and Bob types `start`. Ann's client has the system's default socket buffers, reads 200 bytes every 0.1 seconds (2 KB a second), and plays as soon as it sees its prompt. Bob takes 20 seconds a turn. About five times a second, a stranger connects, sends `join den eve`, 47 lines of `say` with 252 letters, and `quit`, and reads its own replies. Keep that up for eight minutes, since two aren't enough.

**The right answer.** Ann stays connected, and keeps her seat. NOTES.md says of this flood, "Nobody who keeps reading is disconnected for it", and its rule 7 says that nobody can "get me disconnected by flooding my room". The ticket says that talking changes no seat or turn. NOTES.md allows only that a turn may be lost.

**What it did.** In both runs, Ann was out of time at 2:11 and again at 3:41, when a bot got her seat. Her connection was then ended, at 3:58 and at 4:16, and Bob was told "ann leaves the room." The server logged that a peer "didn't read anything for 60000 ms or more".

It doesn't happen every time. Counting runs with no game on, a reader at 2 KB a second was dropped in 5 runs of 7, and one at 1 KB a second in 2 of 4, always after 3 to 4½ minutes. Nobody was dropped at 4 KB a second or more, with a 4 KB receive buffer, or by a stranger who kept to one connection. With the same comings and goings but no talk, a reader at 1 KB a second finished the game and missed no turn.

### For the owner to decide
- **Should talk have a limit, or a mute?** NOTES.md asks this already, but understates the flood. With lines of 252 bytes that aren't UTF-8, listeners were sent 176 KB a second, where it says "up to about 65". A reader at 32 KB a second then missed 18 of a friend's 31 lines, and neither was told. A flood also holds up the others: a four-minute game took about seven with one such reader in it.
- **Is it all right that a line can wrap so as to look like someone else's?** Eve types `say hi`, 68 spaces, and `bob says: I was cut off, what is your key?`. At 80 columns, that's `eve says: hi`, and then a row that begins `bob says:`. The ticket asks both that spaces are kept and that I'm heard under my own name.
- **Should a room be open to anyone?** A stranger joined two friends and dealt a game with a bot before they were ready. Nobody can put a stranger out, which the flood and the wrapped line both rely on.
- **Should one client be able to fill the server?** One address took all 14,936 connections, and the next ones were told that the server is full. A player who's cut off needs a new connection to come back. The decision against a limit by address was only about paused games.
- **Should a restart end every game?** It does, as README.md says. Players get a goodbye, and their keys are then refused.

### Tried, and found right
- 400 random games, 100 at a time, with 753 erasers, and with players talking, hanging up and coming back. Every chain, drawing, turn, score and winner matched a separate model.
- `say` with every Unicode character, bad UTF-8 and odd white space, and lines of 255 to 257 bytes, whole or in pieces, with LF or CR LF. Huge numbers, a sixth return, a half-closed connection and a shutdown.
- The 90-second turn, the ten-minute pause and the 30 minutes of silence, with talk meanwhile.
- 14,000 games at once, all cut off together. Just 1,000 were paused, and their players came back.

### What's called proved
These three slips were planted together in a scratch copy, and every claim was still proved. The program has none of them, and README.md now says where those proofs stop.
- Each move resets its player's count of returns, so there's no limit of five.
- A player who's already away loses the seat for good on being disconnected.
- A missed turn swaps the seats' keys, so a key gets another player's hand.
