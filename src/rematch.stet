// Playing again with the same crew. The first to ask hosts the new game, and the rest join it.
// Anyone who can't join it gets a fresh game, to which nobody is invited.
import calls
import server/backend { After, Tx, User }
import ./access
import ./codes
import ./crew
import ./game { Game, Rematch, Seat }
import ./state { State }

// Returns the new game's id.
export mutation play_again(_user: User, id: Text) -> After<Request, Text> {
  After(Request { id, code: codes.draw() })
}

// `code` is for the new game, if one has to be made.
pub data Request { id: Text, code: Text }

pub Request is backend.Change {
  fn save(self, user: User, edit db: State, edit tx: Tx) -> Text {
    player = access.player(db, user, @id)
    if not access.is_over(db, @id) { fail calls.invalid("This game isn't over yet.") }

    if access.open_rematch(db, player) is some((id, game)) {
      crew.take_seat(edit db, user, id, game)
      return id
    }

    rematch = if access.has_rematch(db, player) {
      none
    } else {
      some(Rematch { earlier_id: @id, invited_ids: player.game.player_ids() })
    }

    id = tx.new_id()
    db.games.insert(id, Game {
      name: player.game.name,
      code: @code,
      host_id: user.id,
      created: tx.now,
      seats: [Seat { player_id: user.id }],
      difficulty: player.game.difficulty,
      rematch,
      host_changed: none,
    })

    id
  }
}
