// Hosting a game, and the list of a player's games.
import server/backend { Tx, User }
import ../share/setup { GameName }
import ./access { Player }
import ./account
import ./game { Game, Seat }
import ./state { State }

pub data ListedGame { key id: Text, name: Text, created: Moment, crew: List<Text> }

export query mine(user: User, db: State) -> List<ListedGame> {
  access.seats_of(db, user).map(player => listed(db, player))
}

fn listed(db: State, player: Player) -> ListedGame {
  ListedGame {
    id: player.game_id,
    name: player.game.name,
    created: player.game.created,
    crew: player.game.player_ids().map(id => account.name_of(db, id)),
  }
}

// Returns the new game's id.
export mutation host(user: User, edit db: State, edit tx: Tx, name: GameName) -> Text {
  id = tx.new_id()
  seats: List<Seat> = [Seat { player_id: user.id }]
  db.games.insert(id, Game { name, host_id: user.id, created: tx.now, seats })
  id
}
