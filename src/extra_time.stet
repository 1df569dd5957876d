// Giving a crew more rounds under the same sky.
import calls
import server/backend { User }
import server/private_rows { Private }
import ./access
import ./privacy
import ./puzzle { RefusalToAdd }
import ./state { State }

// `shown_limit` is the number of rounds on the host's screen.
export mutation add_rounds(user: User, edit db: State, id: Text, shown_limit: Int) {
  // Nothing changes but this game's number of rounds. So no mirror, picture, choice, pin or note
  // does, and nor does either time that the wait to take over runs from.
  claim identical(db, State { ..old db, puzzles: db.puzzles })
  claim db.puzzles.differs_only_at(old db.puzzles, id)
  claim if succeeds {
    privacy.puzzle_in(old db, id) is some(was)
      and privacy.puzzle_in(db, id) is some(now)
      and now.has_just_added_rounds(was)
  }

  var played = access.started_puzzle(db, access.host(db, user, id))
  played.add_rounds(shown_limit) catch refusal { fail calls.invalid(explain(refusal)) }
  db.puzzles.put(id, Private(id, played))
}

table explain(refusal: RefusalToAdd) -> Str {
  :game_over     => "This game is over."
  :no_more       => "This game has all the extra rounds that it can have."
  :already_added => "Rounds have just been added. Look at the new number before you add more."
}
