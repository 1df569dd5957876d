// What the host does before a game starts.
import calls { Seen }
import server/backend { After, Tx, User }
import server/private_rows { Private }
import ../share/setup { Difficulty, MirrorCount }
import ./access
import ./deal { Roll }
import ./game { Game }
import ./games { Lineup }
import ./state { State }

// This names the player and not the seat, since seats move up when someone leaves.
export mutation give_mirrors(
  user: User,
  edit db: State,
  id: Text,
  player_id: Text,
  count: MirrorCount,
) {
  var game = copy access.lobby_host(db, user, id).game
  seat = game.seat_of(player_id) else fail calls.invalid("That player has left the game.")
  game.seats[seat].mirror_count = count
  db.games.put(id, game)
}

export mutation set_difficulty(user: User, edit db: State, id: Text, difficulty: Difficulty) {
  var game = copy access.lobby_host(db, user, id).game
  game.difficulty = difficulty
  db.games.put(id, game)
}

export mutation cancel(user: User, edit db: State, id: Text) {
  _ = access.lobby_host(db, user, id)
  db.games.remove(id)
  _ = db.messages.remove_range(:under(id))
}

// This is refused if someone has come or gone since the host last saw the lobby.
export mutation start(_user: User, seen: Seen<Lineup>) -> After<Start, ()> {
  After(Start { seen, rolls: deal.draw_rolls() })
}

pub data Start { seen: Seen<Lineup>, rolls: List<Roll> }

pub Start is backend.Change {
  fn save(self, user: User, edit db: State, edit tx: Tx) {
    // The deal is saved nowhere but in the puzzle. The game only says that it has started.
    claim identical(db, State { ..old db, games: db.games, puzzles: db.puzzles })
    claim every game_id: Text {
      db.games.row(game_id) == (old db).games.row(game_id)
        or ((old db).games.row(game_id) is some(was)
          and db.games.row(game_id) == Game { ..was, has_started: true })
    }

    id = @seen.value.id
    var game = copy access.lobby_host(db, user, id).game
    @seen.check_unchanged(games.lineup_of(id, game))
    db.puzzles.insert(
      id,
      Private(id, deal.new_puzzle(game.mirror_counts(), game.difficulty, @rolls, tx.now)),
    )
    game.has_started = true
    db.games.put(id, game)
  }
}
