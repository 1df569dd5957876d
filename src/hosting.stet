// Passing the host's role from one player to another.
import calls
import server/backend { Now, User }
import ./access
import ./crew
import ./game { Game }
import ./state { State }

export mutation hand_over(user: User, edit db: State, now: Now, id: Text, player_id: Text) {
  claim identical(db, State { ..old db, games: db.games })
  claim db.games.differs_only_at(old db.games, id)
  claim if succeeds { is_now_hosted_by(old db, db, id, player_id, now) }

  var game = copy access.host(db, user, id).game
  crew.check_unfinished(db, id)
  if player_id == game.host_id { fail calls.invalid("You're already the host.") }
  if not game.has_player(player_id) { fail calls.invalid("That player has left the game.") }
  game.make_host(player_id, now)
  db.games.put(id, game)
}

export mutation take_over(user: User, edit db: State, now: Now, id: Text) {
  claim identical(db, State { ..old db, games: db.games })
  claim db.games.differs_only_at(old db.games, id)
  claim if succeeds { is_now_hosted_by(old db, db, id, user.id, now) }

  player = access.player(db, user, id)
  if access.refusal_to_take_over(db, player, now) is some(reason) { fail calls.invalid(reason) }
  var game = copy player.game
  game.make_host(user.id, now)
  db.games.put(id, game)
}

// A query that takes `now` is run every 2 seconds, so this is kept out of `games.show`.
export query can_take_over(user: User, db: State, now: Now, id: Text) -> Bool {
  access.refusal_to_take_over(db, access.player(db, user, id), now) is none
}

// Whether the game has this host from `now`, and is otherwise just as it was.
spec fn is_now_hosted_by(before: State, after: State, id: Str, host_id: Text, now: Moment) -> Bool {
  before.games.row(id) is some(was)
    and after.games.row(id) == Game { ..was, host_id, host_changed: now }
}
