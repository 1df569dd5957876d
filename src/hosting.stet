// Passing the host's role from one player to another.
import calls
import server/backend { Now, User }
import ./access
import ./crew
import ./game { Game }
import ./state { State }

export mutation hand_over(user: User, edit db: State, now: Now, id: Text, player_id: Text) {
  claim identical(db, State { ..old db, games: db.games })
  claim db.games.differs_only_at(old db.games, id)
  claim if succeeds { is_now_hosted_by(old db, db, id, player_id, now) }

  var game = copy access.host(db, user, id).game
  crew.check_unfinished(db, id)
  if player_id == game.host_id { fail calls.invalid("You're already the host.") }
  if not game.has_player(player_id) { fail calls.invalid("That player has left the game.") }
  game.make_host(player_id, now)
  db.games.put(id, game)
}

// Whether the game has this host from `now`, and is otherwise just as it was.
spec fn is_now_hosted_by(before: State, after: State, id: Str, host_id: Text, now: Moment) -> Bool {
  before.games.row(id) is some(was)
    and after.games.row(id) == Game { ..was, host_id, host_changed: now }
}
