// Who may see and do what. Queries and mutations get their rows from these functions, and don't
// test the user themselves.
import server/backend { User }
import ./game { Game }
import ./state { State }

// Someone who has a seat in a game. Only this module can make one.
pub check Player {
  pub readonly user_id: Text,
  pub readonly game_id: Text,
  pub readonly game: Game,
  pub readonly seat: Int,
}

fn find_player(db: State, user_id: Str, game_id: Str) -> Player? {
  saved = try db.games.get(game_id)
  Player { user_id, game_id, seat: try saved.seat_of(user_id), game: saved }
}

// The user's seats in all of their games, with the newest first.
pub fn seats_of(db: State, user: User) -> List<Player> {
  game_ids = db.games.all_with_key(it => it.player, user.id).reversed().keys()
  game_ids.filter_map(game_id => find_player(db, user.id, game_id))
}
