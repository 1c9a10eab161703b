# The Line Describes Itself

This is a web app, written in Stet, in which two to six friends play a number duel. They take turns adding a pair of digits to a shared line. The pair 3 2 claims that the whole line has exactly three twos, counting the claim itself, so each move can ruin old claims or make them come true. After every round, you collect a point for each of your claims that's true. Whoever has the most points after the last round wins, and a tie is a shared win.

Seats don't have equal chances, so a host can choose a match. It has a game for each player to lead, and the highest total wins or shares the win. You can also replay a finished game, ask for a rematch, or practice against the computer with no account.

## Play a game
You need Stet, and Node 22.15 or later. Start the app from this folder:

    stet run

1. Open the address that it prints, and press "Create an account". Enter ann@example.com, the name Ann and a password such as `a long password`, and press "Join".
2. No mail is sent, so look in the terminal for a code such as `ipvw-9zn9-4fzt`. Enter it, and press "Join" again.
3. Press "New game". Type 2 7 2 for the opening digits and 1 for the rounds, and press "Create the game". Then press "Copy link".
4. Open the link in a private window or another browser, so that Ann stays signed in. Create an account there in the same way, with bo@example.com and the name Bo, and press "Take a seat".
5. As Ann, press "Begin the game". Type 3 and 2, and press "Write it". The line is now 2 7 2 3 2, which has three twos, so her claim is marked "true".
6. As Bo, type 2 and 7, and press "Write it". The line is now 2 7 2 3 2 2 7. It has two sevens, so his claim is "true", but his 2 has left hers "1 over".

That was the only round, so Ann's screen says "Bo won", with 0 points for her and 1 for him.

[NOTES.md](NOTES.md) has the rest of the rules, and [AGENTS.md](AGENTS.md) says where the code is. These commands check it, and the tests need Chromium:

    stet test      # add --scripts to try the built server too, or --browser to measure every screen
    stet prove

## What's proved
**The rules of play.** A claim is true exactly when its count matches every occurrence of its digit in the line, and once there are too many it stays false. Each player has one turn a round, in order of seats, and the lead moves on each round. A game is over exactly when its rounds are played or one player is left. A finished round gives a point for each claim that's then true. Scores, totals and best scores follow from those points, and the winners are those with the highest total who haven't resigned.

**The server's answers.**
- A pair, a skip or a resignation is accepted exactly when the rules allow it, and is saved as it was sent. A pair against an older line, or a match's earlier game, is refused and changes nothing.
- Beginning a game, leaving it, removing a guest and changing its settings are also accepted exactly when the rules allow, and change nothing else.
- "Take a seat" seats a newcomer only with that game's code. If their page says which settings it showed, those are the ones that they get. Asking for a rematch gives a new seat only in the finished game's settings, apart from its opening digits.
- A game's screen is sent the saved settings and turns, and is refused to anyone who has no seat. A player's result, such as won or tied, agrees with the winners.

**Every save, even by code that's added later.**
- Only the player to move writes, one pair at a time, and no pair is repeated. A game that has begun keeps its players, settings and turns, and is never deleted.
- Nobody loses a point. A game that ends has a winner, and its result never changes.
- Only a rival who's still playing can skip a turn, and only once its time is up. Nobody resigns for someone else or twice, and a game never waits for someone who has. Someone who has resigned, or has no seat, can't affect play.
- Nobody is seated by someone else, or twice, or after being removed. A game keeps its code and its host. Only the host can begin it, remove a guest or call it off, or change its settings while they're alone in it. Only a player offers a rematch, once the game is over.
- Nobody hosts a game if they already have 100 from the last 24 hours, not counting those that were called off.
- A match has exactly one game in play until it's over, and its finished games never change. Each later game begins at once on a fresh line with a full clock, and whoever had resigned is still out. If it's played to its end, everyone has had each place in the order once, from the same opening digits.

Apart from the server's own rules, checks and indexes, code can get at a saved game only with a player's id, or with its code while it's waiting.

**What the page works out.** The list of claims has every pair in order, with its writer and how it stands. A preview lists just the claims that a pair would ruin or make true. A step of a replay has the line and the earlier games as they were, and no winner before its last turn. It shows a player as out just when NOTES.md says, and never waits for them after that.

### Where the proofs stop
- Nothing that's drawn is proved, including the colors and words such as "You won". Nor is which name goes with which seat, or which figures go in "Your games" and "Finished games".
- Keeping strangers out is only partly proved. The rules for saving don't know who was invited, or which game is a rematch of which. And only a game's screen is proved to fetch its game with the viewer's own id. So code that's added later could seat a stranger or show them a game, and only the tests would object.
- Times go by the server's clock, so setting it forward ends a turn's time, or the 24 hours, early.
- The limits on digits, names, rounds and seats, and that no two games share a code, are checked as the program runs. Games that another release saved are only checked at the start, and the server won't start on one that's unsound, as with a repeated pair.
- The proofs trust Stet's store to keep the data, and its sign-in to say who is asking. They say nothing of a request that panics, which saves nothing.

## What's only tested
share/paper.tests keeps a game or a match as friends would with a pencil, and calls none of the game's code. Generated games of every size are compared with it, and so are smaller ones through the server and in a tab. One game and one match of the largest size are played on the built server. The tests also cover these:
- They read back what the page shows, and check that it sends the turn and the settings that the player saw. In a replay, that includes whom each pair and point is credited to, and who is waited for next.
- They check that hosting, taking a seat, calling off and rematches work when they should, and that a corrected rematch opens its invitation. They check the limit of ten waiting games, that the limit of 100 refuses nothing else, and how long a turn lasts.
- They check that strangers learn nothing of a game, and that nobody is sent another's email address.
- They try races, lost replies, crashes and restarts, as well as accounts, the numbering of like names and the computer's play.
- They measure in Chromium what's in view on a phone and in wider windows, and that a seat's number is never cut off. Only `--browser` measures that each screen fits a phone, and that no name turns round the digits beside it.

Real mail, other browsers, a real proxy, backups and the Dockerfile haven't been tried.

## Known limits
- The limit of 100 games in 24 hours is for each account, so it doesn't stop someone who has many.
- Numbering misses some names that look alike: those with an accent or a letter from another alphabet, with I for l or rn for m, or with a letter that's tiny or drawn as a blank. Names that begin with symbols or very wide letters may be cut short before they differ, though "Moves" and the scores have them in full.
- Names made of very wide symbols can overfill a phone's screen, and a browser may cut a seat's number off a tab's title.
- "Cancel" doesn't stop a "Save" of the settings that's still being sent.
- "New game" replaces typed opening digits with random ones after a reload or Back, and quotes the old ones in a notice.
- A game that you've resigned from stays in "Your games" until it ends, and its card doesn't say that you're out.
- A finished game still offers "Join the rematch" to those who have played that rematch, and the button opens it.
- Going Back to a game while the network is down can show too much time on its clock.
- With the system's high contrast on, pressing a digit lights up none on the line.
- If the store's journal has been cut short, the server starts without the lost changes, and says so in its log.

## Stet's parts
The page uses the starter's look, extra/data_table, dialogs, toasts, avatars and icons. It leaves out widgets/tabs, since an earlier game of a match is a detour and not an equal panel, and widgets/shortcuts, since the only keys are a pair's digits. It leaves out widgets/relative_time, since a turn's clock has to follow the server's, and widgets/tooltips, since a phone has no pointer.

## Putting it online
Stet's pages are experimental, and `stet doc KNOWN.pages` lists their known bugs.

For a hosting service, run `stet release --verify --target x86_64-linux-gnu` and then `stet deploy docker`, which adds a Dockerfile and out/backup. Ship everything in out/, and give it these settings. `stet doc DEPLOY BACKUPS` has the rest.
- HOST=0.0.0.0 serves other machines, and PORT is 8080 by default. HOSTS lists the names that people call it by, separated by commas, such as notes.example.com or a router's nas.lan or nas.fritz.box. The server refuses any other, apart from an address or a local name such as localhost.
- STET_BEHIND_PROXY=https says that a proxy in front of it handles TLS. With no proxy, as on a local network, set it to `none`. Passwords and cookies then travel unencrypted.
- DATA is the folder that it saves in, which has to be on a disk that lasts. After the first start, set DATA_THERE=1, so that it won't start empty if that disk is missing. Back it up with `out/backup --from FOLDER --to NEW_FOLDER`, and never with cp.
- SMTP is the mail relay's HOST:PORT, and SMTP_LOGIN is user:password@HOST if it needs a login. MAIL_FROM is the sender's address, and SITE_URL is where a mail's links lead. To try it with no relay, set SMTP=log, and the server prints each mail instead.
