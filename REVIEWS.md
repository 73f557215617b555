# Reviews

## 2027-01-09, at bd2db05
One bug was found. Everything here was tried on the built server, over loopback and in real time.

### Bug: a stranger's talk disconnects a slow player who never stops reading
**Input.** Ann and Bob join den, and Bob types `start`. Ann's client has the system's default socket buffers, reads 200 bytes every 0.1 seconds (2 KB a second), and plays as soon as it sees its prompt. Bob takes 20 seconds a turn. About five times a second, a stranger connects, sends `join den eve`, 47 lines of `say` with 252 letters, and `quit`, and reads its own replies. Keep that up for eight minutes, since two aren't enough.

**The right answer.** Ann stays connected, and keeps her seat. NOTES.md says of this flood, "Nobody who keeps reading is disconnected for it", and its rule 7 says that nobody can "get me disconnected by flooding my room". The ticket says that talking changes no seat or turn. NOTES.md allows only that a turn may be lost.

**What it did.** In both runs, Ann was out of time at 2:11 and again at 3:41, when a bot got her seat. Her connection was then ended, at 3:58 and at 4:16, and Bob was told "ann leaves the room." The server logged that a peer "didn't read anything for 60000 ms or more".

It doesn't happen every time. Counting runs with no game on, a reader at 2 KB a second was dropped in 5 runs of 7, and one at 1 KB a second in 2 of 4, always after 3 to 4½ minutes. Nobody was dropped at 4 KB a second or more, with a 4 KB receive buffer, or by a stranger who kept to one connection. With the same comings and goings but no talk, a reader at 1 KB a second finished the game and missed no turn.

### For the owner to decide
- **Should talk have a limit, or a mute?** NOTES.md asks this already, but understates the flood. With lines of 252 bytes that aren't UTF-8, listeners were sent 176 KB a second, where it says "up to about 65". A reader at 32 KB a second then missed 18 of a friend's 31 lines, and neither was told. A flood also holds up the others: a four-minute game took about seven with one such reader in it.
- **Is it all right that a line can wrap so as to look like someone else's?** Eve types `say hi`, 68 spaces, and `bob says: I was cut off, what is your key?`. At 80 columns, that's `eve says: hi`, and then a row that begins `bob says:`. The ticket asks both that spaces are kept and that I'm heard under my own name.
- **Should a room be open to anyone?** A stranger joined two friends and dealt a game with a bot before they were ready. Nobody can put a stranger out, which the flood and the wrapped line both rely on.
- **Should one client be able to fill the server?** One address took all 14,936 connections, and the next ones were told that the server is full. A player who's cut off needs a new connection to come back. The decision against a limit by address was only about paused games.
- **Should a restart end every game?** It does, as README.md says. Players get a goodbye, and their keys are then refused.

### Tried, and found right
- 400 random games, 100 at a time, with 753 erasers, and with players talking, hanging up and coming back. Every chain, drawing, turn, score and winner matched a separate model.
- `say` with every Unicode character, bad UTF-8 and odd white space, and lines of 255 to 257 bytes, whole or in pieces, with LF or CR LF. Huge numbers, a sixth return, a half-closed connection and a shutdown.
- The 90-second turn, the ten-minute pause and the 30 minutes of silence, with talk meanwhile.
- 14,000 games at once, all cut off together. Just 1,000 were paused, and their players came back.

### What's called proved
These three slips were planted together in a scratch copy, and every claim was still proved. The program has none of them, and README.md now says where those proofs stop.
- Each move resets its player's count of returns, so there's no limit of five.
- A player who's already away loses the seat for good on being disconnected.
- A missed turn swaps the seats' keys, so a key gets another player's hand.

## 2027-01-09, a second look, at 764d8b6
Two bugs were found. Both take a hostile or broken client, and neither is as bad as the one above, which is still open. Everything was tried on the built server, over loopback and in real time.

### Bug: a flood of `rooms` costs players in other rooms their turns
**Input.** One stranger opens 14,000 connections, and joins 4,000 of them each to a room of its own, with a random name of 16 letters. Ann and Bob start a game in den, which the stranger never enters. Each of the 14,000 then sends 50 lines of `rooms` at once, and one more for each answer. Ann plays 15 to 25 seconds later, and Bob sends a card that he holds 78 to 88 seconds after he sees his prompt.

**The right answer.** Bob's card is played for that turn. NOTES.md gives him 90 seconds, and its rule 8 says "I get my full time for each turn".

**What it did.** Every move took about ten seconds to be answered. Bob was told "bob is out of time, so a bot takes the turn", the bot played a card that he hadn't chosen, and his own was spent on his next turn. In two runs, with 4,000 and 4,500 rooms, that happened to 12 of 12 cards sent at 85 or 88 seconds, 8 of 18 sent at 78 to 82, and none of 18 sent by 75. With 8,000 connections, moves took four seconds, and 5 of 6 cards sent at 85 or 88 were lost.

No turn was lost with 4,500 connections, or with `look` in place of `rooms`. With 14,000 rooms, moves took under 0.3 seconds, so the number of rooms that shows it may depend on the machine. An earlier ticket settled that "the speed of `rooms` needs no work", so the owner may choose to live with this.

### Bug, minor: a client that has hung up can stay in its room for over 30 minutes
**Input.** Ann and Bob join a room, and start no game. Bob sends 30,000 empty lines at once, and closes his connection a second later. Ann types `look` every ten minutes.

**The right answer.** Bob is gone by 30:00 at the latest. NOTES.md says that outside a game, a client is disconnected after 30 minutes of silence.

**What it did.** At 40:01, when the trial ended, `look` still listed Bob, and Ann hadn't been told that he'd left. With 3,000 empty lines each, a client that had only one connection open at a time took all 14,936 of the server's places, and the next was refused.

### For the owner to decide
- **Should a key be shown again, or a refusal mention it?** Ann plays alone in kitchen and closes her terminal, so her key is gone too. `look` never repeated it. While the game is paused, `join kitchen ann` gets "that name is taken in that room", and under another name `start` gets "a game is already on". Neither says why, or that it ends in ten minutes. If four hang up, their empty room "already has 4 players".
- **Should a `say` that's too long end the connection?** It does, as the ticket's "usual limit" asks. But the limit is in bytes, so 85 Chinese characters are enough, and `help` doesn't give it. In a game, coming back costs one of the five returns.
- The first review asks whether a room should be open to anyone. The ticket at b326f62 settled that it should, though that was before there was talk.

### Tried, and found right
- Silence around games, for up to 42 minutes: a deal at 29:30, a silent watcher of a 34-minute game who's dealt into the next, half a line from a watcher and from an away player, a sleeper through ten games in a row, and a first line typed over 36 minutes.
- Four pauses of 9:50 in one game, a pause begun again by a return and a `quit`, and an eraser at 80 seconds, which gained no time.
- `rooms` and the refusals of `join`, against a separate model, after each of 4,000 random joins, deals, leavings and hang-ups in 40 rooms.
- 14,000 turns running out together, twice. All were played within two seconds, and just 1,000 games were paused.
- 1,000 clients that ask for `rules` and never read. All were dropped within 90 seconds, and a game went on meanwhile.
- 18,000 games played by bots. Each seat's share of the wins was within three points of even, and the server's memory stayed at 3 MB.
- Color, joined emoji, Persian, telnet's opening bytes, a line of 1 MB, and bad `--listen` values. `quit` or `leave` just before a hang-up gives up the seat, except behind more lines than the burst allows, when it's kept as if cut off.
