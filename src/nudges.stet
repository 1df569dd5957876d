// Playing a game that has started.
import server/backend { Now, User }
import ../share/sky { Direction, Nudge }
import ./access
import ./saved_puzzle
import ./state { State }

// Makes or changes the player's choice for `round`, which is the one on their screen.
export mutation choose(
  user: User,
  edit db: State,
  now: Now,
  id: Text,
  round: Int,
  mirror: Int,
  direction: Direction,
) {
  // A choice is saved nowhere but in the puzzle, which hides it.
  claim identical(db, State { ..old db, puzzles: db.puzzles })

  player = access.player(db, user, id)
  nudge = Nudge { mirror, direction }
  saved_puzzle.change(edit db, player, played => played.choose(player.seat, round, nudge, now))
}

export mutation take_back(user: User, edit db: State, id: Text, round: Int) {
  claim identical(db, State { ..old db, puzzles: db.puzzles })

  player = access.player(db, user, id)
  saved_puzzle.change(edit db, player, played => played.take_back(player.seat, round))
}

// Ends the game early, which shows everyone the answer.
export mutation call_off(user: User, edit db: State, id: Text) {
  host = access.host(db, user, id)
  saved_puzzle.change(edit db, host, played => played.call_off())
}
