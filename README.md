# Which Spot Is Mine

A cooperative telescope puzzle for up to six friends. Each mirror throws one unlabeled spot onto a shared grid. In every round, everyone secretly nudges one of their mirrors, and then sees a new picture. Some mirrors are backward. Work out which spots are yours, and gather them all at the center before the rounds run out.

Players can talk, keep private notes, look back through the pictures, and tag the spot that they think is theirs. They can share their played nudges in a crew log, pin guesses for the crew, and be warned when the pins clash. At the end, everyone is shown whose spot was whose, and which pins were right. The host can add up to 8 extra rounds, and can hand the role to another player. If the host goes away mid-game, another can take over after 10 minutes.

    stet run --watch    # serves it at http://127.0.0.1:8081, and needs Node 22.15 or later
    stet test           # checks the code and runs its tests, some of which need Chromium
    stet prove          # proves its claims

It needs no settings. Create an account with the code that the server prints in place of mailing it. Then host a game and send its link to your friends, or practice alone.

## Finding your way
- NOTES.md has the rules, and the choices that were made where the brief is silent.
- src/puzzle.stet is the game itself, src/deal.stet deals it, and src/puzzle_winning.stet proves that it can be won.
- src/extra_time.stet lets the host add rounds.
- src/puzzle_pool.stet has the switches and the pins. share/pool.stet works out where pins are drawn and which clash, on the page, from the pictures and what has been pooled.
- src/state.stet has the saved data, src/rules.stet how it may change, and src/access.stet who may see it. src/privacy.stet proves that the replies keep its secrets.
- site/src/ is the page, and share/ is what both sides use. src/scenes/ has the longer tests through the page.
- slow/other_joining.sh runs the last commit's tests with `anyone_may_join` the other way, since a release has to pass with either.
- Accounts are the starter's. Admins give roles, and can demote or disable each other. Staff can invite members and disable them.

## What's proved
The proofs don't rule out a panic, and they take Stet's store on trust. They go by account and by seat, so a substitute inherits a seat's nudges and its choice, even if that's the host with a second account.

### The puzzle
- A player can choose a nudge exactly when the game is on, it's for the current round, and the mirror is theirs. They can take it back until that round is played or the game ends, which clears nobody else's.
- A round is played exactly when the last choice comes in, from the choices that were made.
- A spot moves only when its holder nudges its mirror, by one step, and always as that mirror is mounted.
- A picture's counts are exact, it lists its spots by their places alone, and later rounds don't change it.
- The game is won exactly when every spot is at the center. Otherwise it's lost once the last round has been played. It can be ended early exactly when it's on.
- Rounds can be added exactly when the game is on, the press names its current number of rounds, and it has room for 4 more. A game never has more than 8 extra, and a press never ends a game or reopens one.
- The answer is given exactly when the game is over. It has each mirror's true holder, mounting and path, every nudge that was played, and a true verdict on each pin.
- Sharing can be turned on or off exactly when the game is on. The same goes for pinning and unpinning one's own mirrors. A mirror has one pin at most.
- A seat's shared nudges are ones that it really played, in rounds that are over. While it's sharing, that's all of them.
- A crew that knew the deal could always win within the usual rounds. They would need exactly as many as the answer says, and no crew can win in fewer.

These are about the puzzle by itself. It's only tested that the server hands the puzzle what a player sent, saves the result, and shows it.

### Who can change what
No request can break these rules, and they're also checked on every save.
- A game starts with nothing played, shared or pinned, with no extra rounds, and with a deal that can be won. The deal has the rounds, the distances and the number of backward mirrors that its difficulty sets.
- After the start, nobody can change the difficulty, a seat's mirrors, the deal, the usual number of rounds or a past round.
- Once a game is over, its result, number of rounds, crew, host, code, sharing and pins never change.
- Nobody has two seats, the host has one, and each seat holds the mirrors that it was given in the lobby. A server also checks this of older games as it starts.
- Nobody trades places after the start, and someone who has left can come back only to their own seat.
- Nobody makes, changes or takes back another seat's choice, and no round is played without everyone's.
- Nobody is put in a game by someone else.
- Only the host divides the mirrors, changes the settings or the code, removes a player, adds rounds or ends the game early. No extra round is taken away.
- The host changes only when the host hands over, or a player takes over. To take over, that player must have locked in, in a game that's on. And 10 minutes must have passed on the server's clock since both the latest picture and the latest change of host.
- Each picture and each change of host is saved with its true time. A picture that an older build saved without one counts as 10 minutes old.
- Only a seat's player turns its sharing on. It goes off when they leave or are removed, and otherwise only they can turn it off. While it's off nothing more is shared, and nothing that was shared is taken back.
- Only a seat's player adds or removes its pins, and a new pin is a copy of a guess in their notebook.
- Only the crew talks, each in their own name, and only its owner writes in a notebook.

These say whose request can make a change, and not that they asked for it. So it's only tested that locking in a nudge doesn't also turn on your sharing, for example.

### What a press saves
- Add 4 rounds saves nothing but 4 more rounds for that game, which count as extra.
- Turning sharing on or off, pinning and unpinning save nothing but that game's sharing and pins. A new pin is the guess that was sent, and the other mirrors' pins stay.
- So none of those changes a mirror, picture, choice, note or guess, or restarts the wait to take over.
- Handing over or taking over saves nothing but that game's new host, and the time.
- New code saves nothing but that game's code and, in a rematch, who is invited. Afterward, nobody without a seat is.
- Choosing a nudge saves nothing outside the puzzle, and a note or a guess nothing outside its owner's notebook. A message saves only its author, its words and its heading in the talk.

It's only tested that these presses are accepted when they should be, and that an old code stops working.

### Pins on the picture
- A pin is drawn in the picture that was tagged. It's drawn in another exactly when the shared nudges cover every round in between.
- The clashes that are found are just those of the earliest picture that has any, and each names the mirrors that are pinned in its cell.

Both rely on parts that are only tested: giving a pin its own seat's nudges, working out which cell it moves to, and looking up how many spots that cell has. The warning about backward mirrors is only tested too.

### Secrets
These hold for every request about games, notes and talk, and cover refusals as well as replies.
- While a game is on, a player is told just this about its puzzle: the pictures, when the latest appeared, the number of rounds and how many are extra, who holds which mirrors, who has locked in, their own choice and nudges, who is sharing, the shared nudges and the pins. So they aren't told which spot is whose, which mirrors are backward, or another seat's choice or unshared nudges. The page works out its warnings from the same replies, so those tell no more.
- Someone who isn't in a game is told nothing of its puzzle but whether it's over.
- Nobody is told another person's notes, tags or guesses, even after the game, apart from the copies that were pinned.
- No request copies what's hidden from its sender into a game's settings, its talk, a name or their own notebook.

These are about one request at a time, and don't cover what it saves in the puzzle. So it's only tested that a secret has no say in whether a nudge or a pin is kept. They also say nothing about how long a reply takes, or about what a player can deduce from the pictures and the way that games are dealt, which is sometimes whose a spot is.

The compiler checks that only four functions in src/access.stet, and the store's rules, can open a saved puzzle, message or notebook. It also checks that only the requests listed in src/main.stet, which all have a proof about secrets, can get hold of a puzzle or a notebook.

## What's only checked on every save
- That only staff can set someone else's name.

## What's only tested
- That the server accepts what it should. Joining, leaving, substitutes, changes of host, rounds, extra rounds and switches are compared with a plain model.
- Finding the code in a pasted link, that joining takes a game's code or a rematch's invitation, and that a stranger learns nothing of a game's name, crew or talk.
- That the whole running server keeps the secrets above, on the accounts' routes too, and that only staff see email addresses.
- Each difficulty's numbers, and that deals vary.
- Counting the extra rounds that were played, which decides a win's title, and that a puzzle which was saved before there were extra rounds opens with none.
- Accounts, who is offered a rematch and what its button does, crashes, lost replies and players who act at once. The search for a request that breaks a rule doesn't get staff's `withdraw` to save, and may not get a change of role, a password reset, a tag or a pin to.
- Everything on the page, including how a tag follows its spot, that it sends only the nudge that was chosen, that a double click adds rounds once, that a change of mind on a slow connection isn't dropped, and that a right-to-left name doesn't reorder what's around it.

Whoever runs the server can read its files, which hold the answers and the notes. Nothing limits how many games or messages one account saves, so anyone who can create an account can fill the server's memory. One account filled 512 MB in under three minutes, and other people's saves were then refused. To allow only invited people, set `anyone_may_join` to false in share/joining.stet and build the server again. Sign in as the admin (see Putting it online), and invite each friend at /people. Accounts that already exist still work, and can be disabled there.

## Stet's parts
The page uses the starter's look, always dark, with data_table, dialog, toasts, menus, tooltips, shortcuts, avatar and icons. It leaves out zoomable, since the whole grid has to be in view and a tap on it tags a spot. It leaves out tabs and panes, since players read the picture, the talk and their notes side by side, and the columns fit themselves to the window.

## Putting it online
Stet's pages are experimental, and `stet doc KNOWN.pages` lists their known bugs.

For a hosting service, run `stet release --verify --target x86_64-linux-gnu` and then `stet deploy docker`, which adds a Dockerfile and out/backup. Ship everything in out/, and give it these settings. `stet doc DEPLOY BACKUPS` has the rest.
- HOST=0.0.0.0 serves other machines, and PORT is 8080 by default. HOSTS lists the names that people call it by, separated by commas, such as notes.example.com or a router's nas.lan or nas.fritz.box. The server refuses any other, apart from an address or a local name such as localhost.
- STET_BEHIND_PROXY=https says that a proxy in front of it handles TLS. With no proxy, as on a local network, set it to `none`. Passwords and cookies then travel unencrypted.
- DATA is the folder that it saves in, which has to be on a disk that lasts. After the first start, set DATA_THERE=1, so that it won't start empty if that disk is missing. Back it up with `out/backup --from FOLDER --to NEW_FOLDER`, and never with cp. Do that before an upgrade too, since an older build may refuse what a newer one has saved.
- ADMIN_EMAIL and ADMIN_PASSWORD add an admin. Use an address that's yours, since its mail can reset the password. If no admin can sign in, a new address adds another.
- SMTP is the mail relay's HOST:PORT, and SMTP_LOGIN is user:password@HOST if it needs a login. MAIL_FROM is the sender's address, and SITE_URL is where a mail's links lead.
