# Reviews

## 2027-01-09, at da19b28
Two bugs, both in what the page shows. I found no wrong score, lost move or leak of a game.

### What I tried
- **On the built server:** 150 random games and matches of 2 to 6 players and up to 10 rounds, each corrected first, with resignations and three kills. Every total, best score and result matched a separate count. Also ten writes at once, a stranger's calls, values past each limit, and the saved games of three earlier releases.
- **In tabs, some of them in Chromium:** "Change settings" with odd values, a slow or lost network, a reload, Back and a window 320 wide. Also the clock and the title through outages and hidden tabs, typing with a dialog open, a corrected rematch, replays after a resignation, 28 finished games and odd names.
- **Not tried:** real mail, any other browser, and names of very wide symbols, for which I had no font.

### Bugs
**1. A name with a blank character passes for another player's, for "You", or for nothing.**
- **Input:** Ann hosts. Five guests join as `Sam`, `Sam` + U+2800, `You` + U+2800, U+2800 alone, and `Sam` + U+FFFC. U+2800 is the blank Braille pattern, which people paste to get an invisible name.
- **Right answer:** each of the five is shown with their seat's number. NOTES.md says so of a name that looks like another's, like "You" or like nothing, and that "invisible characters don't set a name apart".
- **What it did:** none is numbered. In Chromium, Ann's waiting room has three rows that read "Sam", each with "Remove", which is for good, and one with no name. Once the game begins, her scores read You, Sam, Sam, You, nothing and Sam. On the fourth player's turn, her line marks the next place "now You", although she can't write.
- The server doesn't number `Ann` + U+0001 beside `Ann` either, or `You` with a hair space (U+200A) after its Y. I didn't look at how those are drawn.

**2. A match's replay brings back a player who had resigned in an earlier game.**
- **Input:** Ann, Bo and Cy play a match of two rounds from 2 7 2. Ann writes 3 2, and Cy resigns. Whoever is to move then writes 2 7, 1 3 and 4 1, which ends game 1, and 1 7, 3 2, 5 5 and 1 9, which ends game 2. Ann presses "Replay game 2" and goes to turn 1.
- **Right answer:** Cy is marked "Resigned" and has no place waiting on the line, since he was out before game 2 began. NOTES.md says that "the scores beside a replay are as they stood then".
- **What it did:** the scores give Cy "0 true claims" and light him up as the player to move, and the line has a place marked "now cy". The points are right.

### For the owner to decide
I saw each of these. NOTES.md or README.md already names the first five.
1. **"Join the rematch" seats a player in settings that they haven't seen.** After a single game with a day for a turn, Bo asks for a rematch and makes it a match with two minutes. Ann's button says nothing of that. She presses it, Bo begins a second later, and her only way out is to resign. "Take a seat" guards against this. Should the rematch show its invitation first, if it has been corrected?
2. **One seated guest stops every correction,** even of the name, which is the open question in NOTES.md. If that guest is away, the host can only remove them or call the game off. Someone who's removed is then refused by the corrected game's link, and the ticket's aim was to keep that link.
3. **A letter from another alphabet gets round the numbering.** `Sam` and `You` with a Cyrillic a or o aren't numbered, so mending bug 1 won't stop someone who means to pass for another player.
4. **An outage can cost a turn.** After three minutes with the server down, a rival skipped a two-minute turn at once.
5. **Games that are called off don't count toward the 100.** One account hosted and called off 120 in a row.
6. **"Cancel" doesn't stop a "Save" that's still being sent.** Offline, Ann pressed "Save" and then "Cancel", and got the waiting room. When the network came back seconds later, the change was saved.
7. **"New game" replaces typed opening digits with random ones** after a reload, or "How to play" and Back, although it restores the other fields. A notice quotes the old digits.
8. **On a wide screen, a game can open with its clock out of sight.** At 1280 by 800, a host of six scrolls down to "Begin the game". "Your turn" and the only clock are then under the top bar as their time runs.
