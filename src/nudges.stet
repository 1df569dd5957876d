// Playing a game that has started.
import calls
import server/backend { Now, User }
import server/private_rows { Private }
import ../share/sky { Direction, Nudge }
import ./access
import ./puzzle { Refusal }
import ./state { State }

// Makes or changes the player's choice for `round`, which is the one on their screen.
export mutation choose(
  user: User,
  edit db: State,
  now: Now,
  id: Text,
  round: Int,
  mirror: Int,
  direction: Direction,
) {
  // A choice is saved nowhere but in the puzzle, which hides it.
  claim identical(db, State { ..old db, puzzles: db.puzzles })

  player = access.player(db, user, id)
  var played = access.started_puzzle(db, player)
  played.choose(player.seat, round, Nudge { mirror, direction }, now) catch refusal {
    fail calls.invalid(explain(refusal))
  }

  db.puzzles.put(id, Private(id, played))
}

export mutation take_back(user: User, edit db: State, id: Text, round: Int) {
  claim identical(db, State { ..old db, puzzles: db.puzzles })

  player = access.player(db, user, id)
  var played = access.started_puzzle(db, player)
  played.take_back(player.seat, round) catch refusal { fail calls.invalid(explain(refusal)) }
  db.puzzles.put(id, Private(id, played))
}

// Ends the game early, which shows everyone the answer.
export mutation call_off(user: User, edit db: State, id: Text) {
  var played = access.started_puzzle(db, access.host(db, user, id))
  played.call_off() catch refusal { fail calls.invalid(explain(refusal)) }
  db.puzzles.put(id, Private(id, played))
}

table explain(refusal: Refusal) -> Str {
  :game_over       => "This game is over."
  :wrong_round     => "The crew is on another round now. Look at the new picture, and choose again."
  :not_your_mirror => "You can nudge only your own mirrors."
}
