# Notes

## Open questions
There are none.

The owner has decided these:
- **Nobody sits a round out.** A player whose spots are home nudges one out and back. Every deal is made so that the whole crew can still arrive in the same round.
- **The grid has no wall.** It grows when a spot strays.
- **No timer moves for anyone.** If someone stops playing, the host can open their seat for a substitute, or end the game. If it's the host who stops, another player can take over.
- **The program reveals a seat's nudges before the end only if its player shares them.** Sharing and pinning are the only exceptions to the secrets.
- **A player may take over from a host who has locked in,** since she may have gone too.
- **A game that has run out of rounds is finished, and gets no more.** The host has to add them before the last round is played.
- **Taking over needs a locked-in nudge in the last round too.** So if the host has gone, the last player to choose can finish the game, but can't add rounds to it.
- **The rules go by account, and a substitute gets the seat's nudges.** So a host who removes a player and takes that seat with a second account sees its nudges and any choice that's locked in, though not its notes.
- **The hint from even and odd steps is fair deduction.** If three players hold 1, 1 and 2 mirrors, and the spots are 2, 2, 3 and 3 steps out, the far two are the third player's.
- **The game is for friends.** Sign-up stays open, with no allowance, and a game that has started is never deleted. README.md warns about memory, and says how to allow only invited people.

## Rules that must always hold
Playing
- I can nudge only my own mirrors, and only one of them in a round, by one step.
- While I have my seat, nobody else can make, change or take back my choice.
- The picture changes only after everyone has chosen, and then every nudge counts exactly once.
- A nudge that I chose for one round is never played in another.
- The page never seems to take my choice and then keeps a different one without telling me.
- A mirror moves its spot the way that it's nudged, or the opposite way if it's backward, and that never changes during a game.
- Earlier pictures never change.
- Once a game has started, its settings stay as they are, apart from extra rounds, and nobody changes seats, not even the host. Someone who has left can come back only to their own seat, and a finished game's crew doesn't change.
- We win as soon as every spot is at the center, even in the last round. Otherwise the game ends when its rounds run out. A finished game stays finished.
- Every game that's dealt could be won within its usual rounds.
- The answer that we're shown at the end is the true one.

Hosting
- A game always has exactly one host, who has a seat. The host changes only by the host's own choice, or by a seated player's taking over after the full wait.
- A change of host or of code changes no seat, mirror, setting, choice, picture or note, and tells nobody a secret.
- Only the host adds rounds. A game never has more than 8 extra, and none is taken away.
- Adding rounds changes no mirror, picture, choice, pin or note, and doesn't restart the wait to take over.

Secrets
- A picture shows exactly how many spots are in each cell, and nothing about whose they are.
- Until the game is over, nobody is told which spot is whose, or which mirrors are backward. That includes the host.
- Until then, another seat's nudge is shown only after it has been played and that seat's player has chosen to share it. It's always the nudge that was really played.
- Only I can read or change my notes and guesses, even after the game. The crew sees only the copy of a guess that I pin.

Sharing and pinning
- Only a seat's player works its switch and its pins, and only in a game that's under way. The host has no say, except that a seat's switch goes off when its player leaves or is removed.
- A nudge that has been shared stays shared.
- Pins and warnings tell nobody more than follows from the pictures, the game's settings, the shared nudges and what was pinned.
- Sharing and pinning change no choice, picture, note or private guess, and don't restart the wait to take over.

Names
- Nobody's name changes how their message reads. Nowhere on the page does a player's or a game's name reorder the words or numbers around it.

Who may do what
- **A visitor** can read how to play, create an account and sign in.
- **Anyone who is signed in** can host a game. With a game's code they can see its name and who is in it, and take a free seat. They see nothing else of a game that they aren't in.
- **A player** sees the pictures, who holds which mirrors, who has chosen, their own nudges, whose switch is on, the shared nudges, the pins and the crew's talk. They can talk, only in their own name, and can leave a game that isn't over unless they're its host.
- **The host** is a player, and the only one who can divide the mirrors, set the difficulty, start the game, add rounds, remove a player, change the code, make another player the host or end the game early.
- **Staff and admins** look after accounts. They have no more rights in a game than anyone else.

## Other rules that a player would notice
- A game has 1 to 6 players, and the host gives each of them 1 to 3 mirrors. Who holds which mirror, and how many are backward, is public.
- Spots start at least 2 steps from the center, and may overlap. The difficulty sets the rest, and the usual number of rounds goes by the player with the most mirrors:

  | Difficulty | Most steps out | Backward, rounded up | Rounds |
  |-|-|-|-|
  | First light | 3 | 1 in 4 | 6 for each mirror, and 2 more |
  | Deep field | 4 | 1 in 3 | 6 for each mirror, and 2 more |
  | Dark matter | 5 | 1 in 2 | 5 for each mirror, and 2 more |

- Each player's spots are, in total, an even number of steps from the center, or else each player's are an odd number. That's what lets everyone arrive together.
- In a game under way, the host has an "Add 4 rounds" button until the game has 8 extra, whichever hosts added them. A press is refused if rounds have been added since that screen last showed their number, and a double click adds 4.
- A game's page and the list of games count the extra rounds in its number of rounds, and the page says how many are extra. Every game starts with none, even a rematch, and so does one that was saved before rounds could be added.
- A win after the usual last round is titled "You won in extra time", on the game's page and in the list, where it counts as a win. The page says how many extra rounds were played. An earlier win is an ordinary one, even if rounds were added.
- A choice can be changed or taken back until the last player has chosen. While a nudge is being sent, the page goes on showing it, and offers no other.
- Elsewhere my last press counts, even if an earlier one hasn't been answered: for the difficulty, a player's mirrors, a tag, Backward, a pin, sharing and an account's role. A double click on a button acts once.
- The difficulty, mirror and Backward buttons show a press at once, and starting or pinning goes by what they show.
- A game's tab is titled "Your move" until its player has locked in. A hidden tab catches up within a minute, as far as the browser lets it run.
- Letter keys can pick a nudge, but it takes Shift+Enter or the button to lock it in. So a message that's typed outside its box never plays one.
- The shortcuts do nothing while How to play is open. Closing it puts the focus on the game, so they work at once.
- The code box takes a code in either case, with or without its dash, or a game's whole link. A final slash doesn't count, and nor does anything from the first `?` or `#`.
- The host can press New code in any game that isn't over. The old code and link stop working, and in a rematch so does the invitation of everyone who isn't seated. Seated players stay.
- Removing a player gives the game a new code too, but ends only that player's invitation.
- The host can delete a game that hasn't started.
- The host can't leave, but can make any other seated player the host in a game that isn't over. The old host is then an ordinary player, who can leave or be removed. The crew list always marks the host.
- In a game under way, any other seated player who has locked in can take over as host after a wait of 10 minutes, even if the host has locked in too. A substitute who inherits a choice has locked in. Their page offers it within a few seconds of the time.
- That wait runs from the latest picture or the latest change of host, whichever is later, and a restart doesn't reset it. A picture from before its time was saved counts as having waited.
- When a player leaves or is removed mid-game, their seat stays open for anyone with the code. A choice that was locked in stays too. The substitute gets that seat's mirrors, its nudges and the crew's talk, but not the notes.
- Whoever first presses Play again hosts the rematch, at the same difficulty. The rest of that crew can join it without its code.
- The rematch is offered only to someone who is in it, or is still invited and could take a seat in it. For anyone else the button says Play again, and each press hosts a fresh game with the same name and difficulty, which others join by its code. What a press does goes by how the rematch stands when it arrives.
- Messages and notes have up to 300 characters, and can't be edited. A notebook opens when the game starts and holds 200 notes, which can be deleted.
- A message that is itself in Hebrew or Arabic is laid out as the browser does it.
- The talk shows its last 100 messages, and Show earlier messages adds 100 above them. Neither that nor a new message moves the one that a player has scrolled back to.
- A tag is only a guess. It follows that player's own nudges, and is checked only against the pictures.
- "Share my nudges" starts off. Turning it on shares every nudge that the seat has played, and each later one as its round is played. Turning it off shares no more. Every game starts with nothing shared or pinned, and so does one that was saved before there was sharing.
- Under each picture are that round's shared nudges. The crew log has a row for each played round and a column for each seat, with my own nudges and the shared ones. It marks what isn't shared, including my own, and shows every nudge once the game is over. Picking a row shows its picture.
- A pin is a copy of my guess about a tagged mirror: its picture, its cell and whether it's backward. A mirror has one at most, which I can replace or remove. Pinning is refused if my guess has changed since my screen showed it, as from another device.
- A pin is drawn in the picture that was tagged. In another it's drawn only if its seat has shared every round in between, and follows those nudges. That goes for its owner too, and after the game. The grid grows to hold a pin that strays.
- Hiding the pins lasts until the page is reloaded or left, and doesn't hide the warnings.
- It's a clash when a picture has more pins drawn in a cell than spots there. Everyone is told of each clash in the earliest picture that has one, and warned when more mirrors are pinned as backward than the game has. A warning refuses nothing, and goes when its cause does, so one that's there at the end stays.
- A warning lists its first 3 clashes, and says how many more there are. Pressing that shows the rest.
- An open seat keeps its shared nudges and its pins. Whoever takes it can share the rest, including nudges that an earlier player chose, and change the pins.
- The answer says that a pin was right if that mirror's spot was in that cell in that picture, and it's mounted as pinned. The answer's letters are at their spots in the picture that's shown.
