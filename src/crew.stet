// Joining and leaving a game.
import calls
import server/backend { After, Tx, User }
import ./access
import ./account
import ./codes
import ./game { Game }
import ./pooling
import ./state { State }

// All that a code shows to someone who hasn't joined.
pub data Invitation {
  code: Text,
  name: Text,
  host: Text,
  crew: List<Text>,
  refusal: Text?,    // why there's no seat for them
  joined_id: Text?,  // the game's id, if they're already in it
}

export query invitation(user: User, db: State, code: Text) -> Invitation {
  (id, game) = access.game_with_code(db, code)
  Invitation {
    code: game.code,
    name: game.name,
    host: account.name_of(db, game.host_id),
    crew: game.player_ids().map(player_id => account.name_of(db, player_id)),
    refusal: access.refusal_to_seat(db, user.id, id, game),
    joined_id: if game.has_player(user.id) { id } else { none },
  }
}

pub fn check_unfinished(db: State, id: Str) {
  if access.is_over(db, id) { fail calls.invalid(access.game_over) }
}

// Returns the game's id. Joining twice does no harm.
export mutation join(user: User, edit db: State, code: Text) -> Text {
  (id, game) = access.game_with_code(db, code)
  take_seat(edit db, user, id, game)
  id
}

pub fn take_seat(edit db: State, user: User, id: Str, take game: Game) {
  if access.refusal_to_seat(db, user.id, id, game) is some(reason) { fail calls.invalid(reason) }

  // allow(slow-guard): the guard repeats the test above, once for each join, over 6 seats at most.
  game.add_player(user.id)
  db.games.put(id, game)
}

export mutation leave(user: User, edit db: State, id: Text) {
  player = access.guest(db, user, id)
  check_unfinished(db, id)
  pooling.stop_sharing(edit db, player, player.seat)
  var game = copy player.game
  game.remove_player(user.id)
  db.games.put(id, game)
}

export mutation remove(_user: User, id: Text, player_id: Text) -> After<Removal, ()> {
  After(Removal { id, player_id, new_code: codes.draw() })
}

pub data Removal { id: Text, player_id: Text, new_code: Text }

pub Removal is backend.Change {
  fn save(self, user: User, edit db: State, edit _tx: Tx) {
    host = access.host(db, user, @id)
    var game = copy host.game
    check_unfinished(db, @id)
    if @player_id == game.host_id { fail calls.invalid("The host can't be removed.") }
    seat = game.seat_of(@player_id) else fail calls.invalid("That player has already left.")
    pooling.stop_sharing(edit db, host, seat)
    game.turn_out(@player_id, @new_code)
    db.games.put(@id, game)
  }
}

export mutation new_code(_user: User, id: Text) -> After<NewCode, ()> {
  After(NewCode { id, code: codes.draw() })
}

pub data NewCode { id: Text, code: Text }

pub NewCode is backend.Change {
  fn save(self, user: User, edit db: State, edit _tx: Tx) {
    claim identical(db, State { ..old db, games: db.games })
    claim db.games.differs_only_at(old db.games, @id)
    claim if succeeds {
      (old db).games.row(@id) is some(was)
        and db.games.row(@id) is some(game)
        and game == Game { ..was, code: @code, rematch: game.rematch }
        and every user_id: Text { game.invites(user_id) == was.has_player(user_id) }
    }

    var game = copy access.host(db, user, @id).game
    check_unfinished(db, @id)
    game.change_code(@code)
    db.games.put(@id, game)
  }
}
