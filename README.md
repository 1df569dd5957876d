# Which Spot Is Mine

This is a cooperative puzzle that one to six friends play in their browsers. Together you line up a telescope. Each of its mirrors throws one spot of light onto a shared grid, but the spots all look alike. You win by working out which spots are yours, and gathering them all at the center before the rounds run out.

## How a game goes
One player is the **host**, and the others join by the game's link or code. Each player has a **seat**, which is their place in the crew, and the host gives each seat 1 to 3 mirrors. When the host starts the game, the server makes the **deal**: it secretly decides where each spot starts, and which mirrors are backward. A backward mirror moves its spot the opposite way.

In every round, each player secretly **nudges** one of their mirrors by a step. Once everyone has locked in a nudge, they all see a new picture of the spots.

To work out whose spot is whose, players can talk, keep private notes and look back through the pictures. You can privately **tag** the spot that you think is yours, and **pin** a copy of that guess for the crew, who are warned if their pins clash. Each seat also has a **switch**, labeled "Share my nudges", which shows the crew the nudges that it has played. At the end, everyone is shown whose spot was whose, and which pins were right.

If a player leaves, a **substitute** can take their seat. If the host goes away, another player can take over after 10 minutes. A crew that needs longer can have up to 8 extra rounds. NOTES.md has the rules in full.

## Play your first round
You need Stet, and Node 22.15 or later. The server needs no settings.

1. Start the server from this folder, and leave it running. The first build takes a minute or two.

       stet run --watch

2. Open http://127.0.0.1:8081, and press **Create an account**. Enter `ann@example.com`, the name `Ann` and the password `stars-over-orion`, and press **Join**.
3. The page says that it has emailed you a code, but the server prints that in your terminal instead. Type it into **Code**, and press **Join** again. Yours will differ from this one:

       mail: not sent, to "ann@example.com": "Your code to join"
       mail:   5k8z-5fyw-sxdw

4. Type `Orion` under **Name your game**, and press **Host a game**.
5. Press the **1** beside your name, so that you hold only mirror A, and then press **Practice alone**. The picture has one spot, and this is round 1 of 8.
6. Under **Your nudge**, press the button with the up arrow, and then **Lock in A up**.

The page now says "After round 1" and "You nudged A up". Your spot has moved one step down, because a telescope's only mirror is always backward. Bring it into the gold ring to win.

To play with others, press **Copy invite link** before you start the game, and have each of them open that link and press **Take a seat**. This server only answers your own computer, so try that in a private window with a second account, or see [Putting it online](#putting-it-online). Ctrl+C stops the server, and your games stay in the folder data/.

## What's proved
Stet's prover has shown that each of these statements holds for every input. The proofs don't rule out a panic, which is an error that stops a request, and they take Stet's own storage on trust. They go by account and by seat, so a substitute inherits a seat's nudges and its choice, even if that's the host with a second account.

**The puzzle follows its rules.** These proofs are about the puzzle by itself, apart from the server and the page.
- A player can choose a nudge exactly when the game is on, it's for the current round, and the mirror is theirs. They can take it back until that round is played or the game ends, which clears nobody else's.
- A round is played exactly when the last choice comes in, from the choices that were made. A spot moves only when its holder nudges its mirror, by one step, and always as that mirror is mounted.
- A picture's counts are exact, it lists its spots by their places alone, and later rounds don't change it.
- The game is won exactly when every spot is at the center. Otherwise it's lost once the last round has been played. It can be ended early exactly when it's on.
- Rounds can be added exactly when the game is on, it has room for 4 more, and the press names its current number of rounds, which one from an out-of-date screen doesn't. A game never has more than 8 extra, and a press never ends a game or reopens one.
- A switch can be turned on or off exactly when the game is on. The same goes for pinning and unpinning one's own mirrors, which have one pin each at most.
- A seat's shared nudges are ones that it really played, in rounds that are over. While its switch is on, that's all of them.
- The answer is given exactly when the game is over. It has each mirror's true holder, mounting and path, every nudge that was played, and a true verdict on each pin.
- A crew that knew the deal could always win within the usual rounds. They would need exactly as many as the answer says, and no crew can win in fewer.

**No request can break these rules about who changes what.** The server also checks them on every save.
- A game starts with nothing played, shared or pinned, with no extra rounds, and with a deal that can be won. The deal has the rounds, the distances and the number of backward mirrors that its difficulty sets.
- After the start, nobody can change the difficulty, a seat's mirrors, the deal, the usual number of rounds or a past round. Once a game is over, its result, number of rounds, crew, host, code, sharing and pins never change.
- Nobody has two seats, the host has one, and each seat holds the mirrors that it was given before the start. A server also checks this of older games as it starts.
- Nobody is put in a game by someone else. Nobody trades places after the start, and someone who has left can come back only to their own seat.
- Nobody makes, changes or takes back another seat's choice, and no round is played without everyone's.
- Only the host divides the mirrors, changes the settings or the code, removes a player, adds rounds or ends the game early. No extra round is taken away.
- The host changes only when the host hands over, or a player takes over. To take over, that player must have locked in, in a game that's on, and 10 minutes must have passed on the server's clock since both the latest picture and the latest change of host. Each of those is saved with its true time, and a picture that an older build saved without one counts as 10 minutes old.
- Only a seat's player turns its switch on. It goes off when they leave or are removed, and otherwise only they can turn it off. While it's off nothing more is shared, and nothing that was shared is taken back.
- Only a seat's player adds or removes its pins, and a new pin is a copy of a guess in their notebook, which holds their notes and guesses.
- Only the crew talks, each in their own name, and only its owner writes in a notebook.

**These presses save nothing but what they say.**
- Add 4 rounds saves only 4 more rounds for that game, which count as extra. Working a switch, pinning and unpinning save only that game's switches and pins. A new pin is the guess that was sent, and the other mirrors' pins stay. So none of these changes a mirror, picture, choice, note or guess, or restarts the wait to take over.
- Handing over or taking over saves only that game's new host, and the time.
- New code saves only that game's code and, in a rematch, who is invited. Afterward, nobody without a seat is.
- Choosing a nudge saves nothing outside the puzzle, and a note or a guess nothing outside its owner's notebook. A message saves only its author, its words and its heading in the talk.

**Every reply and refusal about games, notes and talk keeps these secrets.** These proofs are about one request at a time, and don't cover what it saves in the puzzle.
- While a game is on, a player is told just this about its puzzle: the pictures, when the latest appeared, the number of rounds and how many are extra, who holds which mirrors, who has locked in, their own choice and nudges, whose switch is on, the shared nudges and the pins. So they aren't told which spot is whose, which mirrors are backward, or another seat's choice or unshared nudges. The page works out its warnings from the same replies, so those tell no more.
- Someone who isn't in a game is told nothing of its puzzle but whether it's over.
- Nobody is told another person's notes, tags or guesses, even after the game, apart from the copies that were pinned.
- No request copies what's hidden from its sender into a game's settings, its talk, a name or their own notebook.
- The compiler checks that only four functions in src/access.stet, and the rules for saving, can open a saved puzzle, message or notebook. It also checks that only the requests listed in src/main.stet, which all have a proof about secrets, can get hold of a puzzle or a notebook.

**Two of the steps in showing pins are right.**
- Given its seat's shared nudges, a pin has a cell in the picture that was tagged. It has one in another picture exactly when those nudges cover every round in between.
- Given each pin's cell and each cell's number of spots, the clashes that are found are just those of the earliest picture that has any. Each names the mirrors that are pinned in its cell.

## What's only tested
Tests cover these on the cases that they try, and nothing proves them.
- **The server accepts what it should.** It hands the puzzle what a player sent, saves the result and shows it. Joining, leaving, substitutes, changes of host, rounds, extra rounds and switches are compared with a plain model.
- **A request does only what was asked.** The proofs say whose request can make a change, and not that they asked for it. So it's only tested, for example, that locking in a nudge doesn't also turn on your switch.
- **Joining takes a game's code or a rematch's invitation.** The code is found in a pasted link, an old code stops working, and a stranger learns nothing of a game's name, crew or talk. Who is offered a rematch, and what its button does, are only tested too.
- **The whole running server keeps the secrets,** on the accounts' routes too. A secret has no say in whether a nudge or a pin is kept, and only staff see email addresses.
- **Pins land in the right cells.** That means giving a pin its own seat's nudges, working out which cell it moves to, and looking up how many spots that cell has. The warning about backward mirrors is only tested too.
- **The numbers are right.** That covers each difficulty's numbers, that deals vary, and counting the extra rounds that were played, which decides a win's title. A puzzle that was saved before there were extra rounds opens with none.
- **Accounts work, and games survive trouble,** such as crashes, lost replies and players who act at once. That only staff can set someone else's name is also checked on every save.
- **The page shows and sends the right things.** Nothing on it is proved. The tests include how a tag follows its spot, that only the chosen nudge is sent, that a double click adds rounds once, that a change of mind on a slow connection isn't dropped, and that a right-to-left name doesn't reorder what's around it.

One test searches for a request that breaks a rule. It doesn't get staff's withdrawal of an invitation to save, and may not get a change of role or difficulty, a password reset, a tag or a pin to.

## Limits
Nothing checks whether the time that a reply takes gives a secret away. A player can also deduce things from the pictures and the way that games are dealt, which is sometimes whose a spot is. Whoever runs the server can read its files, which hold the answers and the notes.

**Anyone who can create an account can fill the server's memory,** since nothing limits how many games or messages one account saves. One account filled 512 MB in under three minutes, and other people's saves were then refused. To allow only invited people, set `anyone_may_join` to false in share/joining.stet and build the server again. Sign in as the admin (see below), and invite each friend at /people. Accounts that already exist still work, and can be disabled there.

An account is a member, staff or an admin. Staff can invite members and disable them. Admins give the roles, and can demote or disable each other.

## Putting it online
Stet's pages are experimental, and `stet doc KNOWN.pages` lists their known bugs.

For a hosting service, run `stet release --verify --target x86_64-linux-gnu` and then `stet deploy docker`, which adds a Dockerfile and out/backup. Ship everything in out/, and give it these settings. `stet doc DEPLOY BACKUPS` has the rest.
- HOST=0.0.0.0 serves other machines, and PORT is 8080 by default. HOSTS lists the names that people call it by, separated by commas, such as notes.example.com or a router's nas.lan or nas.fritz.box. The server refuses any other, apart from an address or a local name such as localhost.
- STET_BEHIND_PROXY=https says that a proxy in front of it handles TLS. With no proxy, as on a local network, set it to `none`. Passwords and cookies then travel unencrypted.
- DATA is the folder that it saves in, which has to be on a disk that lasts. After the first start, set DATA_THERE=1, so that it won't start empty if that disk is missing. Back it up with `out/backup --from FOLDER --to NEW_FOLDER`, and never with cp. Do that before an upgrade too, since an older build may refuse what a newer one has saved.
- ADMIN_EMAIL and ADMIN_PASSWORD add an admin. Use an address that's yours, since its mail can reset the password. If no admin can sign in, a new address adds another.
- SMTP is the mail relay's HOST:PORT, and SMTP_LOGIN is user:password@HOST if it needs a login. MAIL_FROM is the sender's address, and SITE_URL is where a mail's links lead.

## Working on the code
    stet test     # checks the code and runs its tests, some of which need Chromium
    stet prove    # proves its claims

All the tests take several minutes, so name a file to run only its own, as in `stet test src/puzzle.tests`. slow/other_joining.sh runs the last commit's tests with `anyone_may_join` the other way, since a release has to pass with either. AGENTS.md has the habits to keep.

The server is in src/, the page is in site/src/, and what both use is in share/.
- src/puzzle.stet is the game itself, and src/puzzle_pool.stet has its switches and pins. src/deal.stet makes the deal, and src/puzzle_winning.stet proves that it can be won.
- src/routes.stet lists the files that answer the page's requests. Those change a puzzle through src/saved_puzzle.stet.
- src/state.stet has the saved data, src/rules.stet says how it may change, and src/access.stet says who may see it. src/privacy.stet proves that the replies keep its secrets.
- site/src/board.stet lays out a game that has started. Beside it, turn.stet chooses and sends a nudge, and eyepiece.stet draws the picture. share/pool.stet works out where pins are drawn and which clash.
- Most tests are beside the code that they test, and src/scenes/ has the longer ones through the page.

The accounts and the page's look came with the template that `stet new` makes for a web app. The look is always dark here. The page uses Stet's ready-made data_table, dialog, toasts, menus, tooltips, shortcuts, avatar and icons. It leaves out zoomable, since the whole grid has to be in view and a tap on it tags a spot. It leaves out tabs and panes, since players read the picture, the talk and their notes side by side, and the columns fit themselves to the window.
