# Reviews

## 2027-01-09, at da19b28
Two bugs, both in what the page shows. I found no wrong score, lost move or leak of a game.

### What I tried
- **On the built server:** 150 random games and matches of 2 to 6 players and up to 10 rounds, each corrected first, with resignations and three kills. Every total, best score and result matched a separate count. Also ten writes at once, a stranger's calls, values past each limit, and the saved games of three earlier releases.
- **In tabs, some of them in Chromium:** "Change settings" with odd values, a slow or lost network, a reload, Back and a window 320 wide. Also the clock and the title through outages and hidden tabs, typing with a dialog open, a corrected rematch, replays after a resignation, 28 finished games and odd names.
- **Not tried:** real mail, any other browser, and names of very wide symbols, for which I had no font.

### Bugs
**1. A name with a blank character passes for another player's, for "You", or for nothing.**
- **Input:** Ann hosts. Five guests join as `Sam`, `Sam` + U+2800, `You` + U+2800, U+2800 alone, and `Sam` + U+FFFC. U+2800 is the blank Braille pattern, which people paste to get an invisible name.
- **Right answer:** each of the five is shown with their seat's number. NOTES.md says so of a name that looks like another's, like "You" or like nothing, and that "invisible characters don't set a name apart".
- **What it did:** none is numbered. In Chromium, Ann's waiting room has three rows that read "Sam", each with "Remove", which is for good, and one with no name. Once the game begins, her scores read You, Sam, Sam, You, nothing and Sam. On the fourth player's turn, her line marks the next place "now You", although she can't write.
- The server doesn't number `Ann` + U+0001 beside `Ann` either, or `You` with a hair space (U+200A) after its Y. I didn't look at how those are drawn.

**2. A match's replay brings back a player who had resigned in an earlier game.**
- **Input:** Ann, Bo and Cy play a match of two rounds from 2 7 2. Ann writes 3 2, and Cy resigns. Whoever is to move then writes 2 7, 1 3 and 4 1, which ends game 1, and 1 7, 3 2, 5 5 and 1 9, which ends game 2. Ann presses "Replay game 2" and goes to turn 1.
- **Right answer:** Cy is marked "Resigned" and has no place waiting on the line, since he was out before game 2 began. NOTES.md says that "the scores beside a replay are as they stood then".
- **What it did:** the scores give Cy "0 true claims" and light him up as the player to move, and the line has a place marked "now cy". The points are right.

### For the owner to decide
I saw each of these. NOTES.md or README.md already names the first five.
1. **"Join the rematch" seats a player in settings that they haven't seen.** After a single game with a day for a turn, Bo asks for a rematch and makes it a match with two minutes. Ann's button says nothing of that. She presses it, Bo begins a second later, and her only way out is to resign. "Take a seat" guards against this. Should the rematch show its invitation first, if it has been corrected?
2. **One seated guest stops every correction,** even of the name, which is the open question in NOTES.md. If that guest is away, the host can only remove them or call the game off. Someone who's removed is then refused by the corrected game's link, and the ticket's aim was to keep that link.
3. **A letter from another alphabet gets round the numbering.** `Sam` and `You` with a Cyrillic a or o aren't numbered, so mending bug 1 won't stop someone who means to pass for another player.
4. **An outage can cost a turn.** After three minutes with the server down, a rival skipped a two-minute turn at once.
5. **Games that are called off don't count toward the 100.** One account hosted and called off 120 in a row.
6. **"Cancel" doesn't stop a "Save" that's still being sent.** Offline, Ann pressed "Save" and then "Cancel", and got the waiting room. When the network came back seconds later, the change was saved.
7. **"New game" replaces typed opening digits with random ones** after a reload, or "How to play" and Back, although it restores the other fields. A notice quotes the old digits.
8. **On a wide screen, a game can open with its clock out of sight.** At 1280 by 800, a host of six scrolls down to "Begin the game". "Your turn" and the only clock are then under the top bar as their time runs.

## 2027-01-09, a second look, at 78b8251
One more bug, again in what the page shows. I found no wrong score, lost move or leak. The code hasn't changed since the review above, so its two bugs stand, and I didn't try them again.

### What I tried
All of it was on the built server, and every screen was in Chromium.
- **Accounts and mail:** a local relay that refuses, defers or hangs among good mails, odd addresses, joining twice, and joining from an invitation with a reload partway. Also a reset, a session that ends during a turn, signing in again as someone else, and Back after signing out.
- **Running it:** plain HTTP under a name in HOSTS, a proxy's headers, a stranger guessing passwords, a call from another site, and a request repeated across a kill. Also two servers on one folder, a linked folder, and data files that were cut short, changed or missing. A journal that's cut short starts without its lost tail, and the log says so. Its other damage stopped the start.
- **Size:** six players with 300 finished matches of the largest size. One player's list took 0.1 s, and a restart 0.5 s. With all six lists open, a move in another game showed within 0.3 s.
- **The page:** four practice games, whose scores matched a separate count. Also double clicks, two rivals skipping at once, eight windows on one game, a frozen tab, typing during a slow save, sorting "Finished games", a phone on its side, high contrast, and names of 30 emoji.
- **Not tried:** backups and the Dockerfile, since the tool that `stet deploy docker` needs isn't on this machine. Nor a relay with TLS or a login, a real proxy, or any other browser.

### Bug
**The seat's number is cut off a name, so two players' claims look like one player's.**
- **Input:** Ann hosts a game from 2 7 2, and two guests who are both named David sit down. Ann writes 3 2, the first David 2 7, and the second 1 7. Ann looks at the line at 390 by 800.
- **Right answer:** the tile of 2 7 shows that it's David (2)'s, and that of 1 7 that it's David (3)'s. NOTES.md says that "a player is shown with their seat's number" if their name looks like another's. Claims score for whoever wrote them, and the name is all that says whose a rival's tile is.
- **What it did:** both tiles read "David…". Two Michaels lose their numbers too, though two Sams keep them. At 1280 by 800, two Christophers both read "Christoph…", also on the places marked "now" and "then". At 390 by 800, two players named Maria Garcia Lopez are both "Maria Garcia L…" in "Points by round" as well.
- The number is in the page's text, so this only shows in a browser. The headline, the scores and "Moves" do show it.

### For the owner to decide
I saw each of these.
1. **Different names can be cut to the same letters.** On a phone, Christopher's and Christine's claims both read "Christ…", and both avatars read "C". No rule numbers them, so mending the bug above may not help them.
2. **A phone on its side has no clock by "Write it".** At 844 by 390 it doesn't count as a phone, as NOTES.md says. Once a player has scrolled down to write, the only clock is out of sight.
3. **A game that you've resigned from stays in "Your games",** and its card doesn't say that you're out. Nothing removes it until the others finish, which they may never do.
4. **A finished game still offers "Join the rematch" after that rematch has been played.** The button opens the finished rematch, where a player may expect a new game.
5. **Back can show too much time while the network is down.** Bo read "How to play" for 20 seconds, lost his connection and went Back. His clock said 1:56 when he had 1:34, beside a notice that the page wasn't up to date. It was right again once the network returned.
6. **With the system's high contrast on, pressing a digit lights up none on the line,** although the hint says that it shows what's being counted.
