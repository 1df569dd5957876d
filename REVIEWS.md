# Reviews

## 2027-01-09, of 3428630

One bug, in how the talk is drawn. None was found in the puzzle, the secrets or extra rounds.

### Bug: the talk shows a cell backward if its author's name is in Hebrew or Arabic
- **Input.** A player named `דנה` sends `(2, -1) is mine`, and then `1, 3 is mine`. Another player reads the crew talk, in Chromium in English.
- **Right answer.** The name, and then the message as it was typed, as it is for a player named Di. Any name is allowed, and the talk is how a crew says which spot is whose.
- **What it did.** The start of each message is drawn backward, and in front of the name. From left to right, the first line is `(1- ,2)`, the name, `is mine`, and the second is `3 ,1`, the name, `is mine`. So the crew reads the wrong cell, with no warning. The name `علي` did the same to the first message. `I think (2, -1)`, which begins with a word, is drawn properly. It shows only in a screenshot, since the page's text is right.

### For the owner to decide
1. **Should a crew that has run out of rounds be able to add some?** This is the open question in NOTES.md, and the ticket says "at any time after the start". In round 14 of 14, Ann, the host, locks in, and then Bo does. The game ends at once with the answer shown, and Ann's press gets "This game is over." So a crew that finds out in its last picture that it's a few steps short still has to start over. Only How to play says to press sooner.
2. **Should a crew whose host has gone be able to get extra rounds in the last one?** In round 14 of 14, Ann and Cy lock in, and Ann goes away. After 11 minutes, Bo's takeover gets "Lock in your nudge first." Locking in plays the last round and ends the game. With three players, Cy could take over if he's still there. With two, nobody can.

The owner has already accepted these two, which are as NOTES.md and README.md say:
- A host who removed Bo and took his seat with a second account saw his played nudge and his locked-in choice, but not his note.
- One account saved 20,000 messages in 13 seconds. None was refused, and the server grew by 40 MB.

### What was tried
- **On the built server:** 60 random games of 1 to 6 players, up to 18 mirrors and 28 rounds, with the pictures, shared nudges and verdicts compared with a separate model. Everyone chose at once, four presses of Add 4 rounds raced, and the server was killed 22 times. Also a stranger, a visitor, a repeated request, extreme numbers, odd text, and inviting an address that has an account.
- **In Chromium, against that server:** double clicks and double taps on Add 4 rounds at three widths and three speeds, a held Enter, and double clicks on Lock in and on deleting a note. The clash warnings matched a separate model in 132 states. Also the largest game on a phone with no reload, typing on a slow connection, being removed and coming back, a second account on the same browser, an older copy of the data put back under an open tab, and a logbook of 60 games.
- **In scenes:** a takeover followed by 8 extra rounds and a win in round 22, random clicks and keys in two tabs, and the ticket's own tests.
- **Not tried:** a release, its backup tool, real mail, and any browser but Chromium.

### What's called proved
README.md said that a clash's number of spots is proved. In a scratch copy where `Picture.count_at` never returned more than 1, the claims in share/pool.stet and share/sky.stet were still proved. So that part is only tested, and README.md now says so.

## 2027-01-09, of 611e242

A second review of the same code, which looked where the first didn't. It found two bugs, and a test that fails now and then. The bug in the talk, above, is still open.

### Bug 1: on a slow connection, a corrected nudge is dropped and the first one is played
- **Input.** Ann and Bo are in round 1, and Bo hasn't chosen. Ann's connection is slow, with 1.5 seconds of delay in Chromium. She presses Nudge up and "Lock in A up". Before that's answered she sees her mistake, and presses Nudge down and then "Lock in A down". Five seconds later, Bo locks in.
- **Right answer.** A down is played, since NOTES.md says that a choice can be changed until the last player has chosen. Or else the page doesn't offer A down, or tells her that it wasn't taken.
- **What it did.** A up was played. The pad moves to down, and the button reads "Lock in A down" beside a spinner, as if that were being sent. But only A up is ever sent, and no notice says so. Her one sign is that the card later reads "You chose A up". If she's the last to choose, the round is played without that.
- **Also seen** with W, Shift+Enter, S, Shift+Enter, where the button has no spinner and looks ready. It happened too when she was offline for ten seconds, and on the release build while the server restarted. The lobby loses a press in the same way: with that delay, Deep field, Dark matter and then Deep field, 0.6 seconds apart, left the game on Dark matter.

### Bug 2: an invitation-only server can't be released as README.md says
- **Input.** Set `anyone_may_join` to false in share/joining.stet, and change nothing else. Then run `stet release --verify --target x86_64-linux-gnu`.
- **Right answer.** A release in out/. README.md gives that setting as the way to keep strangers from filling the server's memory, and that command as the way to put it online.
- **What it did.** After three minutes it said "The release wasn't built", because the test at src/rematch.tests:28, "a rematch's host with a long name doesn't hide the result", failed. It also fails alone, and is the one failure in `stet test`. With the setting left true, that test passes.

### A test that fails now and then
With nothing changed, one of two runs of that release command stopped at src/scenes/extra_rounds.tests:124, "a double click adds 4 rounds, however soon the first is answered". Another Chromium was busy on the machine at the time. After `double_tap` at a width of 600, the button measured 98.3 by 25.6 pixels, and the test expected 99.8 by 26. The game had the right 18 rounds, so no player is hurt, but the gate runs this test too.

### What was tried
Nothing else was found in these.
- **In Chromium, against the built server:** Shift+Enter with the focus on a spot, six other controls and the message box. Back and Forward between a game and its rematch, a question left open while the game starts or a seat changes hands, and a message half typed at the start. Tags, sharing and quick messages on a slow or lost connection. Also double clicks on Play again at five widths, eight tabs in one browser, and high contrast.
- **Accounts:** signing up with an address that's invited or taken, staff inviting or withdrawing an invited admin, a disabled invitation, and unusual addresses.
- **On the release build,** over plain HTTP by a local network's name, with a mail relay on loopback: signing up from a game's link, a refused address among good ones, and a password reset and a disabled account with the game open. With 3,000 finished games, saving was no slower, the list took 14 ms and a restart 0.2 seconds.
- **Not tried:** `stet deploy`, out/backup and the verifying step of `--verify`, whose tools weren't installed. Also mail over TLS, a proxy, and any browser but Chromium. A code that the relay deferred hadn't been sent again after 90 seconds, and the review didn't wait longer.
