# Notes

## Rules that must always hold
### The line
- A claim is true only when its count matches every occurrence of its digit in the whole line, including the opening digits and the claim itself.
- Nobody repeats a pair that's already on the line.
- A move that was written against an older line is refused.
- Only the player whose turn it is can add a pair, and they add just one.
- Once a game has begun, nothing on its line is changed or taken back, its players and settings stay as they are, and it's never deleted.
- After each round, each player collects one point for each of their claims that's true. Nobody loses a point that they've collected.
- Nobody loses their turn before their time is up, unless they've resigned. Only a rival who's still playing can skip them.
- Nobody can resign for someone else, or twice, and a game never waits for someone who has resigned.
- Nothing more is played or sat out in a game that's over.

### Matches
- A match has one game for each player who's seated when it begins. Each is a fresh line, and the rules above hold for each.
- In a match played to its end, every player has each place in the order exactly once, from the same opening digits.
- A total is exactly the sum of that player's points in the match's games, and a finished game never changes.
- A match that has begun and isn't over has exactly one game in play, even after a crash or simultaneous requests.
- A pair or a skip that was made against an earlier game is refused, and changes nothing.

### Hosting
- Nobody hosts more than 100 games that count, by any route, even with requests at the same moment. A game counts against its host from when it's hosted until it's exactly 24 hours old or is called off, whether it's waiting, in play or over.
- That limit never stops a game that already exists from being joined, begun or played, and never deletes one.
- A match counts as one game toward both limits on hosting, from when it's hosted. Neither limit ever stops its next game.
- Only the host can change a game's settings, which include its name, and never while a guest is seated or once it has begun.
- A corrected game keeps its address, its code and its host. It still counts from when it was first hosted, and neither limit refuses a correction.
- Correcting a rematch never changes the game that it came from.
- Nobody is seated in a rematch whose name, what to play, rounds or time for a turn differ from what they were shown, even if its host saves at the same moment.

### Who may see and do what
- **A visitor** can read the rules, practice against the computer, and create an account.
- **Anyone who's signed in** can host a game. Nobody is in charge of the site.
- **Someone with a game's invitation** sees its name, its settings and who's seated, until it begins. They can take a free seat. Nobody is seated by someone else, or twice, or after the host has removed them.
- **A player** sees the whole game, or every game of a match. They can leave before it begins, and afterward can write on their turn, skip a player whose time is up, resign, and ask for a rematch once it's over.
- **The host** is a player who chooses the opening digits. Only they can begin the game, and until then correct its settings, remove a player or call it off. They can't leave, hand it to someone else, or change the settings that their guests sat down to.
- **Anyone else** sees nothing of a game or a match, not even that it exists.
- Nobody sees another person's email address.

### What a screen shows
- Wherever a game's screen shows a numbered player's name, the number can be read. The rest of the name may be cut short.
- A replay never waits for someone whom it has shown to be out.

## Other rules that a player would notice
- A game has 2 to 6 players, 1 to 6 opening digits and 1 to 10 rounds. A claim's count is one digit, from 0 to 9, so no claim is true of a digit that appears ten times.
- The opening digits are counted, but they aren't a pair, so 3 2 may be written on a line that begins 3 2. The pairs 3 2 and 2 3 are different.
- A false claim may be written, since it may come true later.
- The host leads the first round, and the others follow in the order that they sat down. The lead then moves on by one seat each round, so two players go Ann, Bo, and then Bo, Ann.
- A game keeps its order of seats, although they don't have equal chances.
- A game ends after the number of rounds that the host chose. The most points wins, and a tie is a shared win.
- The host chooses how long a turn lasts: two minutes, an hour or a day. A late player can still write, until another player chooses to skip them.
- A turn's clock runs while the server is down, so after an outage the player to move may be skipped at once.
- A player may learn that the site is busy, since a game's clock is sent again whenever anyone saves anything. That tells them when, but not who or what.
- A player who resigns sits out their turns and can't win. Their claims stay on the line and go on scoring. If just one player is left, that player wins at once, and an unfinished round isn't scored.
- The host chooses "One game", which is the default, or "A match". The invitation and the waiting room say which.
- "Change settings" has the fields of "New game", with the same limits and messages. A save applies all of its changes or none, and one that's refused says why and keeps what was typed. The waiting room, the invitation and "Your games" follow without reloading.
- While a guest is seated, "Change settings" says that they can't change, and a save is accepted only if it changes nothing. A save is also refused if the host has saved other settings, in another tab, since the form was opened.
- "Take a seat" is refused if the settings have changed since the invitation showed them. It then shows the new ones, and can be pressed again.
- The host leads a match's first game, the second to sit down leads the second, and so on. The others follow in their usual order. Every game has the same rounds and pace, and an earlier game's pairs may be written again.
- When a match's game ends, the next begins at once, with a full clock. Screens follow, and clear any pair that was being chosen.
- In each later game of a match, and in its replay, "Moves" ends with how the game before ended: its last pair and who wrote it, or that it had none, and each player's points in it. Turns that were skipped or sat out after that pair are passed over.
- After a match's last game, the highest total wins, and a tie is a shared win. Games won don't matter, so a game of a match shows no winner of its own.
- Resigning is from the whole match, and the page says so first. The games that the player would have led are still played. If just one player is left, no further game begins.
- A match's screen says which game it is, and has a table of each player's points by game, with totals. A player keeps one name and color throughout.
- Any finished game of a match can be replayed, even during a later one. Meanwhile the page says when it's the player's turn, and has a way back. The scores beside a replay are as they stood then, and the table is always up to date.
- A replay shows a player as "Resigned", with no place waiting on the line, throughout every game after the one that they resigned from. In that game, single or not, it begins at the step which shows their first turn sat out, or else at the end. Every turn has its step, and the next player who's still in is the one to move. If they're in the next round, the line has that round's places, and if only sat-out turns are left, it has none.
- A match has one address and one entry in "Your games", and then one row of "Finished games", with the player's total. It counts once toward "Played" and "Won", and "Best score" takes its best single game.
- A rematch is a new game that starts out with the same settings and fresh opening digits. A match's rematch starts out as a match, and is offered only once the whole match is over. Whoever asks first hosts it, and the others can join it from the finished game until it begins. A player who has missed it, been removed from it or finds it full is told that it has no seat for them.
- A rematch's host can correct it like any other game. If its name, what to play, rounds or time for a turn then differ from the finished game's, asking to join opens its invitation and seats nobody, even if the button still read "Rematch". Otherwise one press seats a player, whatever the opening digits. A player who's already seated goes straight to their seat.
- A rematch's host may leave it waiting, and the others can host a new game.
- A rematch counts against whoever hosts it, and not against those who join it. If it's refused, another player can still ask for it.
- A restart doesn't reset the count of hosted games. Games that were saved before there was a limit don't count.
- Nobody can host more than 10 games that are waiting to begin. Someone who is at both limits is told of the one on 24 hours.
- A practice game isn't saved, and doesn't count toward anyone's record.
- The turn's time left is beside "Write it" at every size of window, as well as by the headline. A practice game has no clock.
- In a window wider than a phone, a game opens with its headline in view. So does a match's next game, unless the player is replaying an earlier one.
- On a phone, which is a window up to 640 pixels wide, a game opens on every player's points, and a match on their totals too. Once a count and a digit are tapped, the page scrolls to show both sets of keys, the whole preview and "Write it" together. It keeps them in view as rivals write, unless the player has scrolled away from the keys.
- A tab's title says when it's your turn. While the tab is hidden, it's brought up to date every 15 seconds, or as often as the browser allows.
- A player is shown with their seat's number, as in Sam (2), if the first four letters and digits of their name, or all of them if there are fewer, are the same as another player's in that game. Case and every other character are ignored, so Christopher and Christine are numbered, and Sam and Samantha aren't. A name is also numbered if it spells "you", has no letters or digits, or ends like a numbered one, in (1) to (6). Their avatar has the number too, as in S2.
