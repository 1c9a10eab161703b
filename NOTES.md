# Notes

## Rules that must always hold
### Play
- A claim is true only when its count matches every occurrence of its digit in the whole line, including the opening digits and the claim itself.
- Only the player whose turn it is can add a pair. They add just one, and never one that's already on the line.
- A pair or a skip that was made against an older line, or a match's earlier game, is refused and changes nothing.
- Once a game has begun, nothing on its line is changed or taken back, its players stay as they are, and it's never deleted. Once it's over, nothing more is played or sat out, and it never changes.
- After each round, each player collects one point for each of their claims that's true. Nobody loses a point that they've collected.
- Nobody loses their turn before their time is up, unless they've resigned. Only a rival who's still playing can skip them.
- Nobody can resign for someone else, or twice. A game never waits for someone who has resigned, and a replay never waits for someone whom it has shown to be out.

### Matches
- A match has one game for each player who's seated when it begins. Each is a fresh line, and the rules above hold for each.
- In a match played to its end, every player has each place in the order exactly once, from the same opening digits.
- A total is exactly the sum of that player's points in the match's games.
- A match that has begun and isn't over has exactly one game in play, even after a crash or simultaneous requests.

### Hosting
- Nobody hosts more than 100 games that count, by any route, even with requests at the same moment. A game counts against its host alone, from when it's first hosted until it's exactly 24 hours old or is called off, whether it's waiting, in play or over, and across restarts. A rematch counts like any other game.
- A match counts as one game, both toward that limit and toward the one on waiting games. Neither limit deletes a game, or stops one that exists from being corrected, joined, begun or played, or from going on to a match's next game.
- Only the host can change a game's settings, which include its name, and never while a guest is seated or once it has begun. A corrected game keeps its address, its code and its host, and correcting a rematch never changes the game that it came from.
- Nobody is seated in a rematch whose name, what to play, rounds or time for a turn differ from what they were shown, even if its host saves at the same moment.

### Who may see and do what
- **A visitor** can read the rules, practice against the computer, and create an account.
- **Anyone who's signed in** can host a game. Nobody is in charge of the site.
- **Someone with a game's invitation** sees its name, its settings and who's seated, until it begins. They can take a free seat. Nobody is seated by someone else, or twice, or after the host has removed them.
- **A player** sees the whole game, or every game of a match. They can leave before it begins, and afterward can write, skip and resign as above. They can ask for a rematch once the game, or the whole match, is over.
- **The host** is a player who chooses the opening digits. Only they can begin the game, and until then remove a player or call it off. They can't leave, or hand it to someone else.
- **Anyone else** sees nothing of a game or a match, not even that it exists.
- Nobody sees another person's email address.
- Wherever a game's screen shows a numbered player's name, the number can be read. The rest of the name may be cut short.

## Other rules that a player would notice
### Play
- A game has 1 to 6 opening digits and 1 to 10 rounds. A claim's count is one digit, from 0 to 9, so no claim is true of a digit that appears ten times.
- The opening digits aren't a pair, so 3 2 may be written on a line that begins 3 2. The pairs 3 2 and 2 3 are different. A false claim may be written, since it may come true later.
- The host leads the first round, and the others follow in the order that they sat down. The lead then moves on by one seat each round, so two players go Ann, Bo, and then Bo, Ann.
- The host chooses how long a turn lasts: two minutes, an hour or a day. A late player can still write, until another player chooses to skip them. The clock runs while the server is down, so after an outage the player to move may be skipped at once.
- A player who resigns sits out their turns and can't win, but their claims stay on the line and go on scoring. In a match they resign from all of it, as the page first tells them, and the games that they would have led are still played. If just one player is left, that player wins at once: an unfinished round isn't scored, and no further game begins.
- A practice game has no clock, isn't saved, and doesn't count toward anyone's record.

### Matches
- The host leads a match's first game, the second to sit down leads the second, and so on. The others follow in their usual order. Every game has the same rounds and time for a turn, and an earlier game's pairs may be written again.
- When a match's game ends, the next begins at once, with a full clock. Screens follow, and clear any pair that was being chosen.
- Games won don't matter, so a game of a match shows no winner of its own.
- A match's screen says which game it is, and has a table of each player's points by game, with totals. A player keeps one name and color throughout.
- In each later game of a match, and in its replay, "Moves" ends with how the game before ended: its last pair and who wrote it, or that it had none, and each player's points in it. Turns that were skipped or sat out after that pair are passed over.
- A match has one address and one entry in "Your games", and then one row of "Finished games", with the player's total. It counts once toward "Played" and "Won", and "Best score" takes its best single game.

### Hosting and joining
- The host chooses "One game", which is the default, or "A match". The invitation and the waiting room say which.
- Nobody can host more than 10 games that are waiting to begin. Someone who is at both limits is told of the one on 24 hours. Games that were saved before there was such a limit don't count toward the 100.
- "Change settings" has the fields of "New game", with the same limits and messages, and says so while a seated guest keeps them from changing. A save applies all of its changes or none, and the waiting room, the invitation and "Your games" follow without reloading. One that's refused says why and keeps what was typed. It's refused if the host has saved other settings in another tab since the form was opened, but a save that changes nothing is accepted until the game begins.
- "Take a seat" is refused if the settings have changed since the invitation showed them. It then shows the new ones, and can be pressed again.
- A rematch is a new game that starts out with the same settings, including what to play, and fresh opening digits. Whoever asks first hosts it, and can correct it like any other game. If a limit on hosting refuses them, or they call it off, it can be asked for again. They may also leave it waiting, and the others can then host a new game.
- The others can join a rematch from the finished game until it begins. One press seats them, whatever the opening digits. But if any other setting differs from the finished game's, the press opens the invitation and seats nobody, even if the button still read "Rematch". A player who's already seated goes straight to their seat. One who has missed it, been removed from it or finds it full is told that it has no seat for them.

### Replays
- Any finished game of a match can be replayed, even during a later one. Meanwhile the page says when it's the player's turn, and has a way back. The scores beside a replay are as they stood then, and the table is always up to date.
- A replay shows a player as "Resigned", with no place waiting on the line, throughout every game after the one that they resigned from. In that game, single or not, it begins at the step which shows their first turn sat out, or else at the end.
- Every turn has its step, and the next player who's still in is the one to move. If they're in the next round, the line has that round's places, and if only sat-out turns are left, it has none.

### The screen
- The turn's time left is beside "Write it" at every size of window, as well as by the headline.
- A game opens with its headline in view. On a phone, which is a window up to 640 pixels wide, it opens instead on every player's points, and a match on their totals too. A match's next game opens in the same way, unless the player is replaying an earlier one.
- On a phone, once a count and a digit are tapped, the page scrolls to show both sets of keys, the whole preview and "Write it" together. It keeps them in view as rivals write, unless the player has scrolled away from the keys.
- A tab's title says when it's your turn. While the tab is hidden, it's brought up to date every 15 seconds, or as often as the browser allows.
- A player is shown with their seat's number, as in Sam (2), if the first four letters and digits of their name, or all of them if there are fewer, are the same as another player's in that game. Case and every other character are ignored, and a styled letter, such as Ｓ or ⓢ, counts as the plain one. So Christopher and Christine are numbered, and Sam and Samantha aren't. A name is also numbered if it spells "you", has no letters or digits, or ends like a numbered one, in (1) to (6). Their avatar has the number too, as in S2.
- A player may learn that the site is busy, since a game's clock is sent again whenever anyone saves anything. That tells them when, but not who or what.
