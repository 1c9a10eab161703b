# The Line Describes Itself

A number duel for two to six friends, as a web app written in Stet. Players take turns adding a pair of digits to a shared line. The pair 3 2 claims that the whole line has exactly three twos, counting the claim itself, so each move can ruin old claims or make them come true. After every round, you collect a point for each of your claims that's true. Whoever has the most points after the last round wins, and a tie is a shared win.

A host invites friends by a link or a code, and everyone's screen follows the game as it's played. Until a guest sits down, the host can correct the settings and keep the link. You can preview a pair before you write it, replay a finished game, ask for a rematch, or practice against the computer with no account.

Seats don't have equal chances, so a host can choose a match. It has one game for each player, each leads one, and the highest total wins or shares the win.

An account may host at most 100 games in any 24 hours, including rematches. A match counts as one, and a game that's called off doesn't count. The limit is for each account, so it doesn't stop someone who has many accounts.

    stet run       # then open the address that it prints
    stet test      # add --scripts to try the built server too, or --browser to measure every screen
    stet prove

It needs no settings, and Node 22.15 or later. Its tests need Chromium too. Joining takes a code that's mailed to you, which `stet run` prints instead. A built server prints it too if you set SMTP=log.

NOTES.md has the rules. Start reading at share/, which has the game itself, for both the page (site/) and the server (src/). src/state.stet and src/game_rules.stet say how saved games may change, and src/access.stet says who may see them.

## What's proved
The rules of the game, in share/:
- The line is the opening digits and then every pair that was written, in order.
- A claim is true exactly when its count matches every occurrence of its digit in that line, including the opening digits and the claim itself. Once the line has too many of that digit, the claim stays false.
- Each player has one turn a round. The leader goes first, the others follow by seat, and the next seat leads the next round. Players who have resigned sit out their turns.
- A game is over exactly when its rounds are played or one player is left.
- A finished round gives a player one point for each of their claims that's true at its end, and their score is the sum of those points.
- A player's total is the sum of their scores in a match's games, and their best score is the highest of them.
- Once the last game is over, the winners are the players with the highest total, leaving out any who have resigned.

What the server does when a player asks, in src/:
- A pair is accepted exactly when the game is in play, it's the sender's turn, they've seen the latest line, and the pair is new. That pair is what's saved. A move against an older line, or a match's earlier game, is refused and changes nothing.
- A skip is accepted exactly when the game is in play, the turn's time is up, and it comes from a rival who is still playing and has seen the latest line.
- A player can resign exactly when the game is in play and they haven't resigned yet.
- "Take a seat" seats a newcomer only if they have that game's code, and changes no other game. If their page says which settings it showed, those are the ones that they sit down to.
- "Rematch" and "Join the rematch" give a player a new seat only in a game that has the finished game's name, what to play, rounds and time for a turn. That they open the invitation otherwise is only tested.
- A change of settings is accepted exactly when it comes from the host of a waiting game, no guest is seated, and the form began from the settings that are saved now. The host can also save the same settings again, at any time before the game begins. Neither limit on hosting refuses a save.
- A save stores all five settings under the same address, and changes nothing else in any game. One that's refused changes nothing.
- Only the host can begin a game. They always can with two or more players, if those are the players that they saw. Until then a guest can leave or be removed by the host, and nobody else loses a seat by that.
- A game's screen is sent the saved settings and turns, a match's earlier games and the viewer's own seat. It's refused to anyone who has no seat.
- The server's verdict on a player, which is won, tied, lost or resigned, agrees with the winners.

What holds whenever the server saves anything, even in code that's added later (src/state.stet and src/harms.stet):
- A pair is never repeated on a line, and is written only by the player whose turn it is, one at a time.
- Once a game has begun, its turns are only added to, its players and settings stay the same, and it's never deleted.
- Nobody loses a point, and a finished game's result never changes.
- Nobody loses a turn before their time is up, unless they've resigned, and only a rival who's still playing can skip them.
- Nobody resigns for someone else, or twice, and a game never waits for someone who has resigned.
- Someone who has resigned, or has no seat, can't affect play.
- A game ends only when its rounds are played or one player is left. It then has a winner, and gets no more turns.
- Nobody is seated by someone else, or twice, or after they've been removed.
- A game keeps its code and its host. Only the host can begin it, remove a player or call it off.
- Only the host can change a game's settings, and only while it's waiting and no guest is seated.
- Only a player offers a rematch, and only once the game is over.
- Nobody can host a game if they already have 100 from the last 24 hours. A game that's called off stops counting, and nothing else changes whom it counts against or for how long.

The same is proved of these rules of a match:
- The host leads its first game, as they do a single game. The next begins as soon as one ends, on a fresh line with a full clock. The next seat leads it, and whoever had resigned is still out.
- It has exactly one game in play until it's over, which is when it has had a game for each player, or has one player left.
- If it's played to its end, every player has had each place in the order exactly once, from the same opening digits.
- Its finished games never change, and no total ever falls.

What the page works out, in site/src/claims.stet, history.stet and upcoming.stet:
- The list of claims has every pair in order, each with its writer, the count of its digit, and whether it's true, short or over.
- A preview says how the new pair would stand, and lists just the claims that it would ruin or make true.
- A step of the replay has the line as it was after that turn, and no winner before the last turn. In a match, it has just the games before that one too. Whom a step credits with each pair and point is only tested.
- Before a replay's last step, a player who resigned is out exactly when they had left an earlier game or have sat out a turn by then. A resignation that left one player shows only at the end.
- Someone who's out at a step is never its player to move, and has no place waiting on its line. That the next player who's still in is lit up instead, and that the others have their places, is only tested.

Code can get at a saved game in only two ways. One needs the id of one of its players, and the other needs its code, and works only while it's waiting. The exceptions are the server's own rules and checks, and its indexes of players and codes.

### Where the proofs stop
- Nothing that's drawn is proved, including the colors and words such as "You won". Nor is which name goes with which seat, or which figures go in "Your games" and "Finished games". Those are only tested.
- Keeping strangers out is only partly proved. The rules for saving don't know who was invited, or which game is a rematch of which. And only a game's screen is proved to fetch its game with the viewer's own id. So code that's added later could seat a stranger or show them a game, and only the tests would object.
- Times go by the server's clock, so setting it forward ends a turn's time, or the 24 hours, early. That a turn lasts two minutes, an hour or a day, as the host chose, is only tested.
- The rules for saving cover what this release saves. Games that another release saved are only checked at the start, as below.
- The proofs trust Stet's store to keep the data, and its sign-in to say who is asking. They say nothing of a request that panics, which saves nothing.

## What's checked as it runs
The limits on a digit, an opening, a name, rounds and seats are checked wherever one is read or made. The store refuses a second game with the same code. The server's rules are also checked at each change, as well as proved.

The server won't start on another release's games if one has a repeated pair, seat or resignation, has turns past its last round, has no player left, or waits for someone who has resigned. Nor will it if a match is left between games, or its games don't follow from one another.

## What's only tested
share/paper.tests keeps a game or a match as friends would with a pencil, and calls none of the game's code. Generated games are compared with it in share/, through the server, and in a tab. Through the server they have up to three rounds, and in a tab up to four players too. A match has up to four players in both, and in a tab one or two rounds. One game and one match of the largest size are played on the built server.

- Everything that the page draws, including the words for verdicts and previews, and that it sends which game and turn the writer saw. The tab's games read back the colors, scores, previews, history and replay, and a match's table. Games with many resignations are read back at every step of every replay, with who's out and who's waited for.
- That a screen follows a match to its next game and clears the chosen pair, that "Moves" says how the game before ended, and that a replay says when it's your turn.
- That "Change settings" starts from the saved settings, keeps what was typed when it's refused and fits a phone, that other screens follow a save, and that the page sends which settings a host or a guest saw.
- That Enter after typed digits writes the pair or does nothing, and that a hidden tab's title keeps up.
- That names which look alike are numbered, on their avatars too, and that none turns round the digits beside it. Only `--browser` measures that, and that each screen fits a phone.
- That a seat's number is never cut off a name, from the invitation to the finished game. That's measured in Chromium, at widths from 320 to 1280. A browser may still cut a tab's title.
- That at 390 by 800 a game opens on its scores, and a match on its totals too, and that two taps bring the keys, the preview, "Write it" and the time left into view. That's measured in Chromium, with lines of up to 59 pairs and names of 30 Ws. Names made of far wider symbols could still overfill the screen.
- That in a wider window a game opens on its headline, and the time left is beside "Write it". That's measured in Chromium, from 641 by 500 and 844 by 390 up to 1920 wide.
- The lists of games in play and finished, and that they give each player their own points and result, with a match listed once.
- That hosting, taking a seat, calling off and a rematch work when they should, that a rematch is offered just when it can be joined, the limit of ten waiting games, and how long each pace is.
- That the limit of 100 games refuses nothing but a new game that's over it, and what the page then says. Generated runs of hosting, rematches, waits and restarts are compared with a plain list of games.
- That strangers learn nothing of a game, not even that it exists, and that nobody is sent another's email address.
- Races, each in about 200 orders with `--thorough`, and lost replies, crashes and restarts.
- Accounts, and the computer's play in a practice game.

## Names that look alike
Players whose names begin with the same four letters or digits are shown with their seats' numbers, as in David (2). NOTES.md has the whole rule. A styled letter, such as Ｓ or ⓢ, counts as the plain one. No rule catches every lookalike, and this one misses:
- A letter from another alphabet, such as a Cyrillic а in Sam, or an accented one, such as ë beside e.
- Letters and digits that resemble each other, such as I, l and 1, or rn and m.
- A letter that's tiny, or that a font draws as a blank, added to a name of under four letters, to You or to a number in brackets.
- Names that are cut short before they differ, because they begin with punctuation, symbols or very wide letters. "Moves" and the scores have them in full.

## Stet's parts
The page uses the starter's look, extra/data_table, dialogs, toasts, avatars and icons. It leaves out four that might fit:
- widgets/tabs is for panels that are equals. An earlier game of a match is a detour from the one in play, so it has a button and a way back.
- widgets/shortcuts is for named commands, and the only keys here are the digits of a pair.
- widgets/relative_time goes by the device's clock, and a turn's clock has to follow the server's, to the second.
- widgets/tooltips needs a pointer or a keyboard, so each claim's verdict is written on its tile instead.

## Putting it online
Stet's pages are experimental, and `stet doc KNOWN.pages` lists their known bugs.

For a hosting service, run `stet release --verify --target x86_64-linux-gnu` and then `stet deploy docker`, which adds a Dockerfile and out/backup. Ship everything in out/, and give it these settings. `stet doc DEPLOY BACKUPS` has the rest.
- HOST=0.0.0.0 serves other machines, and PORT is 8080 by default. HOSTS lists the names that people call it by, separated by commas, such as notes.example.com or a router's nas.lan or nas.fritz.box. The server refuses any other, apart from an address or a local name such as localhost.
- STET_BEHIND_PROXY=https says that a proxy in front of it handles TLS. With no proxy, as on a local network, set it to `none`. Passwords and cookies then travel unencrypted.
- DATA is the folder that it saves in, which has to be on a disk that lasts. After the first start, set DATA_THERE=1, so that it won't start empty if that disk is missing. Back it up with `out/backup --from FOLDER --to NEW_FOLDER`, and never with cp.
- SMTP is the mail relay's HOST:PORT, and SMTP_LOGIN is user:password@HOST if it needs a login. MAIL_FROM is the sender's address, and SITE_URL is where a mail's links lead.
