// What the host does before a game starts.
import calls
import server/backend { User }
import ../share/setup { Difficulty, MirrorCount }
import ./access
import ./state { State }

// This names the player and not the seat, since seats move up when someone leaves.
export mutation give_mirrors(
  user: User,
  edit db: State,
  id: Text,
  player_id: Text,
  count: MirrorCount,
) {
  var game = copy access.host(db, user, id).game
  seat = game.seat_of(player_id) else fail calls.invalid("That player has left the game.")
  game.seats[seat].mirror_count = count
  db.games.put(id, game)
}

export mutation set_difficulty(user: User, edit db: State, id: Text, difficulty: Difficulty) {
  var game = copy access.host(db, user, id).game
  game.difficulty = difficulty
  db.games.put(id, game)
}

export mutation cancel(user: User, edit db: State, id: Text) {
  db.games.remove(access.host(db, user, id).game_id)
}
