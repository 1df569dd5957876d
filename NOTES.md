# Notes

## Open questions
- **May a player sit a round out?** The brief says that all players nudge in every round, so nobody may. A player whose spots are home nudges one out and back. Every deal is made so that the whole crew can still arrive in the same round.
- **What happens at the grid's edge?** The brief doesn't say. A wall would swallow nudges, so there's none, and the grid grows when a spot strays.
- **Do nudges stay secret after their round?** They do here, until the game is over. Players may tell each other what they did.
- **What if someone stops playing?** Nobody moves for them, and there's no timer. Their seat can be opened for a substitute, or the host can end the game.

## Rules that must always hold
Playing
- I can nudge only my own mirrors, and only one of them in a round, by one step.
- Nobody can make, change or take back my choice.
- The picture changes only after everyone has chosen, and then every nudge counts exactly once.
- A nudge that I chose for one round is never played in another.
- A mirror moves its spot the way that it's nudged, or the opposite way if it's backward, and that never changes during a game.
- Earlier pictures never change.
- We win as soon as every spot is at the center, even in the last round. Otherwise the game ends when its rounds run out. A finished game stays finished.
- Every game that's dealt could be won within its rounds.

Secrets
- A picture shows exactly how many spots are in each cell, and nothing about whose they are.
- Until the game is over, nobody is told which spot is whose, which mirrors are backward, or what anyone else nudged. That includes the host.
- Only I can read or change my notes and guesses, even after the game.

Who may do what
- **A visitor** can read how to play, create an account and sign in.
- **Anyone who is signed in** can host a game. With a game's code they can see its name and who is in it, and take a free seat. They see nothing else of a game that they aren't in.
- **A player** sees the pictures, who holds which mirrors, who has chosen, their own nudges and the crew's talk. They can talk, only in their own name, and can leave.
- **The host** is a player, and the only one who can divide the mirrors, set the difficulty, start the game, remove a player or end the game early.
- **Staff and admins** look after accounts. They have no more rights in a game than anyone else.
