# Reviews

## 2027-01-09, of 3428630

One bug, in how the talk is drawn. None was found in the puzzle, the secrets or extra rounds.

### Bug: the talk shows a cell backward if its author's name is in Hebrew or Arabic
- **Input.** A player named `דנה` sends `(2, -1) is mine`, and then `1, 3 is mine`. Another player reads the crew talk, in Chromium in English.
- **Right answer.** The name, and then the message as it was typed, as it is for a player named Di. Any name is allowed, and the talk is how a crew says which spot is whose.
- **What it did.** The start of each message is drawn backward, and in front of the name. From left to right, the first line is `(1- ,2)`, the name, `is mine`, and the second is `3 ,1`, the name, `is mine`. So the crew reads the wrong cell, with no warning. The name `علي` did the same to the first message. `I think (2, -1)`, which begins with a word, is drawn properly. It shows only in a screenshot, since the page's text is right.

### For the owner to decide
1. **Should a crew that has run out of rounds be able to add some?** This is the open question in NOTES.md, and the ticket says "at any time after the start". In round 14 of 14, Ann, the host, locks in, and then Bo does. The game ends at once with the answer shown, and Ann's press gets "This game is over." So a crew that finds out in its last picture that it's a few steps short still has to start over. Only How to play says to press sooner.
2. **Should a crew whose host has gone be able to get extra rounds in the last one?** In round 14 of 14, Ann and Cy lock in, and Ann goes away. After 11 minutes, Bo's takeover gets "Lock in your nudge first." Locking in plays the last round and ends the game. With three players, Cy could take over if he's still there. With two, nobody can.

The owner has already accepted these two, which are as NOTES.md and README.md say:
- A host who removed Bo and took his seat with a second account saw his played nudge and his locked-in choice, but not his note.
- One account saved 20,000 messages in 13 seconds. None was refused, and the server grew by 40 MB.

### What was tried
- **On the built server:** 60 random games of 1 to 6 players, up to 18 mirrors and 28 rounds, with the pictures, shared nudges and verdicts compared with a separate model. Everyone chose at once, four presses of Add 4 rounds raced, and the server was killed 22 times. Also a stranger, a visitor, a repeated request, extreme numbers, odd text, and inviting an address that has an account.
- **In Chromium, against that server:** double clicks and double taps on Add 4 rounds at three widths and three speeds, a held Enter, and double clicks on Lock in and on deleting a note. The clash warnings matched a separate model in 132 states. Also the largest game on a phone with no reload, typing on a slow connection, being removed and coming back, a second account on the same browser, an older copy of the data put back under an open tab, and a logbook of 60 games.
- **In scenes:** a takeover followed by 8 extra rounds and a win in round 22, random clicks and keys in two tabs, and the ticket's own tests.
- **Not tried:** a release, its backup tool, real mail, and any browser but Chromium.

### What's called proved
README.md said that a clash's number of spots is proved. In a scratch copy where `Picture.count_at` never returned more than 1, the claims in share/pool.stet and share/sky.stet were still proved. So that part is only tested, and README.md now says so.
