# The Line Describes Itself

A number duel for two to six friends, as a web app written in Stet. Players take turns adding a pair of digits to a shared line. The pair 3 2 claims that the whole line has exactly three twos, counting the claim itself, so each move can ruin old claims or make them come true. After every round, you collect a point for each of your claims that's true.

A host invites friends by a link or a code, and everyone's screen follows the game as it's played. You can preview a pair before you write it, replay a finished game, ask for a rematch, or practice against the computer with no account.

    stet run       # then open the address that it prints
    stet test      # add --scripts to try the built server too
    stet prove

It needs no settings, and Node 22.15 or later. Joining takes a code that's mailed to you, which `stet run` prints instead. A built server prints it too if you set SMTP=log.

NOTES.md has the rules. Start reading at share/, which has the game itself, for both the page (site/) and the server (src/). src/state.stet and src/game_rules.stet say how saved games may change, and src/access.stet says who may see them.

## What's proved
Of the game:
- A claim is true exactly when its count matches every occurrence of its digit in the line, including the opening digits and the claim itself. One that's over stays false whatever is added.
- A pair is accepted exactly when the game isn't over, it's that seat's turn, the writer has seen every turn so far, and the pair is new. A refused move changes nothing.
- A round gives a player one point for each of their claims that's true at its end, and later turns never change that.

Of every change that the server can save, including by code that's added later:
- A pair is never repeated, and is written only by the player whose turn it is, one at a time.
- Once a game has begun, its turns are only added to, its players and settings stay the same, and it's never deleted. Nothing is played after it's over.
- Nobody loses a turn before their time is up, unless they've resigned, and nobody resigns for someone else.
- Nobody is seated by someone else, or twice. Only the host begins a game, removes a player or calls it off.

Apart from those rules and the indexes of players and codes, only two functions can look inside a saved game. One gives it only for the id of one of its players, and the other only for its code, while it's waiting. These proofs take Stet's store on trust.

## What's only tested
- The order of turns, when a game is over, and putting the line together from the turns. The proofs above use these as they're written.
- Adding up the rounds, and who wins. Scores are compared with a plain version on generated games.
- That the page and the server pass on which turn a writer saw, so that a move against an older line is refused.
- That each call asks as the right person, so that strangers learn nothing of a game, and that rivals aren't sent your email address.
- Rematches, the limits on games and seats, and everything that the page shows.
- Races, lost replies, crashes and restarts.

## Stet's parts
The page uses the starter's look, extra/data_table, dialogs, toasts, avatars and icons. It leaves out three that might fit:
- widgets/shortcuts is for named commands, and the only keys here are the digits of a pair.
- widgets/relative_time goes by the device's clock, and a turn's clock has to follow the server's, to the second.
- widgets/tooltips needs a pointer or a keyboard, so each claim's verdict is written on its tile instead.

## Putting it online
Stet's pages are experimental, and `stet doc KNOWN.pages` lists their known bugs.

For a hosting service, run `stet release --verify --target x86_64-linux-gnu` and then `stet deploy docker`, which adds a Dockerfile and out/backup. Ship everything in out/, and give it these settings. `stet doc DEPLOY BACKUPS` has the rest.
- HOST=0.0.0.0 serves other machines, and PORT is 8080 by default. HOSTS lists the names that people call it by, separated by commas, such as notes.example.com or a router's nas.lan or nas.fritz.box. The server refuses any other, apart from an address or a local name such as localhost.
- STET_BEHIND_PROXY=https says that a proxy in front of it handles TLS. With no proxy, as on a local network, set it to `none`. Passwords and cookies then travel unencrypted.
- DATA is the folder that it saves in, which has to be on a disk that lasts. After the first start, set DATA_THERE=1, so that it won't start empty if that disk is missing. Back it up with `out/backup --from FOLDER --to NEW_FOLDER`, and never with cp.
- SMTP is the mail relay's HOST:PORT, and SMTP_LOGIN is user:password@HOST if it needs a login. MAIL_FROM is the sender's address, and SITE_URL is where a mail's links lead.
