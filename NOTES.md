# Notes

README.md explains the game's words, such as seat, deal and switch. "As decided" marks a question that the owner has settled.

## Open questions
There are none.

## Rules that must always hold
### Playing
- I can nudge only my own mirrors, and only one of them in a round, by one step. A mirror moves its spot the way that it's nudged, or the opposite way if it's backward, and that never changes during a game.
- While I have my seat, nobody else can make, change or take back my choice. As decided, no timer moves for anyone, and nobody sits a round out.
- The picture changes only after everyone has chosen, and then every nudge counts exactly once. Earlier pictures never change.
- A nudge that I chose for one round is never played in another.
- The page never seems to take my choice and then keeps a different one without telling me.
- Once a game has started, its settings stay as they are, apart from extra rounds, and nobody changes seats, not even the host. Someone who has left can come back only to their own seat.
- Every game that's dealt could be won within its usual rounds.
- We win as soon as every spot is at the center, even in the last round. Otherwise the game ends when its rounds run out. A finished game stays finished, and its crew doesn't change.
- The answer that we're shown at the end is the true one.

### Hosting
- A game always has exactly one host, who has a seat. The role moves only by the host's own choice, or by a player's taking over.
- **Taking over.** In a game under way, any other seated player who has locked in, or has inherited a choice, can take over after the full wait. That's 10 minutes from the latest picture or the latest change of host, whichever is later. Restarting the server, adding rounds, sharing and pinning don't reset it. As decided, it makes no difference whether the host has locked in, and the last round is no exception, so the last player to choose in it can finish the game but can't take over.
- A change of host or of code changes no seat, mirror, setting, choice, picture or note, and tells nobody a secret.
- **Extra rounds.** Only the host adds rounds, and that changes no mirror, picture, choice, pin or note. A game never has more than 8 extra, whichever hosts added them, and none is taken away. As decided, a game that has run out of rounds gets no more.

### Secrets
- A picture shows exactly how many spots are in each cell, and nothing about whose they are.
- Until the game is over, nobody is told which spot is whose, or which mirrors are backward. That includes the host. As decided, sharing and pinning are the only exceptions to the secrets.
- **Sharing.** Until the game is over, another seat's nudge is shown only after it has been played and that seat's player has chosen to share it. It's always the nudge that was really played, and it stays shared. Only a seat's player works its switch and its pins, and only in a game that's under way. The host has no say, except that a seat's switch goes off when its player leaves or is removed. Sharing and pinning change no choice, picture, note or private guess.
- Only I can read or change my notes and guesses, even after the game. The crew sees only the copy of a guess that I pin.
- Pins and warnings tell nobody more than follows from the pictures, the game's settings, the shared nudges and what was pinned.

### Names
- Nobody's name changes how their message reads. Nowhere on the page does a player's or a game's name reorder the words or numbers around it.

### Who may do what
- **A visitor** can read how to play, create an account and sign in.
- **Anyone who is signed in** can host a game. With a game's code they can see its name and who is in it, and take a free seat. They see nothing else of a game that they aren't in.
- **A player** sees the pictures, who holds which mirrors, how many are backward, who has chosen, their own nudges, whose switch is on, the shared nudges, the pins and the crew's talk. They can talk, only in their own name, and can leave a game that isn't over unless they're its host.
- **The host** is a player, and the only one who can divide the mirrors, set the difficulty, start the game, add rounds, remove a player, change the code, make another player the host or end the game early.
- **Staff and admins** look after accounts. They have no more rights in a game than anyone else.

## Other rules that a player would notice
### The deal
- Spots start at least 2 steps from the center, and may overlap. The difficulty sets the rest, and the usual number of rounds goes by the player with the most mirrors:

  | Difficulty | Most steps out | Backward, rounded up | Rounds |
  |-|-|-|-|
  | First light | 3 | 1 in 4 | 6 for each mirror, and 2 more |
  | Deep field | 4 | 1 in 3 | 6 for each mirror, and 2 more |
  | Dark matter | 5 | 1 in 2 | 5 for each mirror, and 2 more |

- Each player's spots are, in total, an even number of steps from the center, or else each player's are an odd number. So a player who is home early can nudge a spot out and back, and still arrive with the others. As decided, the hint that this gives is fair: if three players hold 1, 1 and 2 mirrors, and the spots are 2, 2, 3 and 3 steps out, the far two are the third player's.
- As decided, the grid has no wall. It grows to hold a spot or a pin that strays.

### Coming and going
- As decided, the game is for friends, so sign-up is open and an account has no allowance. The host can delete a game that hasn't started, and one that has is never deleted.
- The code box takes a code in either case, with or without its dash, or a game's whole link. A final slash doesn't count, and nor does anything from the first `?` or `#`.
- The host can press New code in any game that isn't over. The old code and link stop working, and in a rematch so does the invitation of everyone who isn't seated. Removing a player gives the game a new code too, but ends only that player's invitation.
- The host can make any other seated player the host in a game that isn't over. The old host is then an ordinary player, who can leave or be removed. The crew list always marks the host.
- When a player leaves or is removed mid-game, their seat stays open for anyone with the code, and keeps its locked-in choice, its shared nudges and its pins. The substitute gets those, the seat's mirrors, all of its nudges and the crew's talk, but not the notes. They can share an earlier player's nudges, and change the pins. As decided, that goes even for a host who removes a player and takes the seat with a second account.
- Whoever first presses Play again hosts the rematch, at the same difficulty. The rest of that crew can join it without its code.
- The rematch is offered only to someone who is in it, or is still invited and could take a seat in it. For anyone else the button says Play again, and each press hosts a fresh game with the same name and difficulty, which others join by its code. What a press does goes by how the rematch stands when it arrives.

### Buttons and keys
- A choice can be changed until the last player has chosen. While a nudge is being sent, the page goes on showing it, and offers no other.
- Elsewhere my last press counts, even if an earlier one hasn't been answered: for the difficulty, a player's mirrors, a tag, Backward, a pin, sharing and an account's role. A double click on a button acts once.
- The difficulty, mirror and Backward buttons show a press at once, and starting or pinning goes by what they show.
- Letter keys can pick a nudge, but it takes Shift+Enter or the button to lock it in. So a message that's typed outside its box never plays one.
- The shortcuts do nothing while How to play is open. Closing it puts the focus on the game, so they work at once.
- A game's tab is titled "Your move" until its player has locked in. A hidden tab catches up within a minute, as far as the browser lets it run.
- "Take over as host" appears within a few seconds of being allowed, and the host has "Add 4 rounds" for as long as that's allowed.

### What the page shows
- A game's page and the list of games count the extra rounds in its number of rounds, and the page says how many are extra. A win after the usual last round is titled "You won in extra time" in both, and counts as a win. The page says how many extra rounds were played. An earlier win is an ordinary one, even if rounds were added.
- Under each picture are that round's shared nudges. The crew log has a row for each played round and a column for each seat, with my own nudges and the shared ones. It marks what isn't shared, including my own, and shows every nudge once the game is over. Picking a row shows its picture.
- The answer says that a pin was right if that mirror's spot was in that cell in that picture, and it's mounted as pinned. The answer's letters are at their spots in the picture that's shown.

### Tags and pins
- A tag is only a guess. It follows that player's own nudges, and is checked only against the pictures.
- A pin copies a tagged mirror's picture, its cell and whether it's backward, and I can replace or remove it. Pinning is refused if my guess has changed since my screen showed it, as from another device.
- A pin follows only its seat's shared nudges into other pictures. That goes for its owner too, and after the game.
- A game that was saved before there was sharing opens with nothing shared or pinned.
- Hiding the pins lasts until the page is reloaded or left, and doesn't hide the warnings.
- It's a clash when a picture has more pins drawn in a cell than spots there. Everyone is warned of the clashes in the earliest picture that has one, and when more mirrors are pinned as backward than the game has. A warning refuses nothing, and goes when its cause does, so one that's there at the end stays.
- A warning lists its first 3 clashes, and says how many more there are. Pressing that shows the rest.

### Writing
- A game's name has up to 40 characters. Messages and notes have up to 300, and can't be edited. None of them may be blank.
- A notebook opens when the game starts and holds 200 notes, which can be deleted.
- The talk shows its last 100 messages, and Show earlier messages adds 100 above them. Neither that nor a new message moves the one that a player has scrolled back to.
- A message that is itself in Hebrew or Arabic is laid out as the browser does it.
