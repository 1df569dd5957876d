// Hosting a game, and what a player is shown of their games.
import server/backend { After, Tx, User }
import ../share/setup { Difficulty, GameName, MirrorCount }
import ./access { Player }
import ./account
import ./codes
import ./game { Game, Seat }
import ./puzzle { Progress, Standing }
import ./state { State }

pub data ListedGame {
  key id: Text,
  name: Text,
  created: Moment,
  difficulty: Difficulty,
  crew: List<Text>,
  standing: Standing?,  // none until the game starts
}

export query mine(user: User, db: State) -> List<ListedGame> {
  access.seats_of(db, user).map(player => listed(db, player))
}

fn listed(db: State, player: Player) -> ListedGame {
  ListedGame {
    id: player.game_id,
    name: player.game.name,
    created: player.game.created,
    difficulty: player.game.difficulty,
    crew: player.game.player_ids().map(id => account.name_of(db, id)),
    standing: access.puzzle_of(db, player)?.standing(player.seat),
  }
}

pub data Crewmate { key seat: Int, id: Text?, name: Text, is_host: Bool, mirrors: List<Int> }

// What the host agrees to by starting a game.
pub data Lineup {
  key id: Text,
  player_ids: List<Text>,
  mirror_counts: List<MirrorCount>,
  difficulty: Difficulty,
}

pub fn lineup_of(id: Str, game: Game) -> Lineup {
  Lineup {
    id,
    player_ids: game.player_ids(),
    mirror_counts: game.mirror_counts(),
    difficulty: game.difficulty,
  }
}

pub data ShownGame {
  id: Text,
  name: Text,
  code: Text,
  crew: List<Crewmate>,
  my_seat: Int,
  is_host: Bool,
  difficulty: Difficulty,
  mirror_count: Int,
  backward_count: Int,
  round_limit: Int,  // just the usual rounds, unlike `progress.round_limit`
  lineup: Lineup,
  rematch_host: Text?,  // none unless there's a rematch that's open to this player
  progress: Progress?,  // none until the game starts
}

export query show(user: User, db: State, id: Text) -> ShownGame {
  player = access.player(db, user, id)
  game = player.game
  mirror_count = game.mirror_counts().sum(count => Int(count))
  ShownGame {
    id,
    name: game.name,
    code: game.code,
    crew: crew_of(db, game),
    my_seat: player.seat,
    is_host: player.is_host(),
    difficulty: game.difficulty,
    mirror_count,
    backward_count: game.difficulty.backward_count(mirror_count),
    round_limit: game.difficulty.usual_rounds(game.mirror_counts()),
    lineup: lineup_of(id, game),
    rematch_host: access.open_rematch(db, player)
      .map(((_, next)) => account.name_of(db, next.host_id)),
    progress: access.puzzle_of(db, player)?.progress(player.seat),
  }
}

fn crew_of(db: State, game: Game) -> List<Crewmate> {
  List.filled_by(game.seats.size, seat => {
    id = game.seats[seat].player_id
    name = if id is some(player_id) { account.name_of(db, player_id) } else { "Open seat" }
    Crewmate { seat, id, name, is_host: id == game.host_id, mirrors: game.mirrors_of(seat) }
  })
}

// Returns the new game's id.
export mutation host(_user: User, name: GameName) -> After<NewGame, Text> {
  After(NewGame { name, code: codes.draw() })
}

pub data NewGame { name: GameName, code: Text }

pub NewGame is backend.Change {
  fn save(self, user: User, edit db: State, edit tx: Tx) -> Text {
    id = tx.new_id()
    seats: List<Seat> = [Seat { player_id: user.id }]
    db.games.insert(id, Game { name: @name, code: @code, host_id: user.id, created: tx.now, seats })
    id
  }
}
