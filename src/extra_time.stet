// Giving a crew more rounds under the same sky.
import server/backend { User }
import ./access
import ./privacy
import ./saved_puzzle
import ./state { State }

// `shown_limit` is the number of rounds on the host's screen.
export mutation add_rounds(user: User, edit db: State, id: Text, shown_limit: Int) {
  // Nothing changes but this game's number of rounds. So no mirror, picture, choice, pin or note
  // does, and nor does either time that the wait to take over runs from.
  claim identical(db, State { ..old db, puzzles: db.puzzles })
  claim db.puzzles.differs_only_at(old db.puzzles, id)
  claim if succeeds {
    privacy.puzzle_in(old db, id) is some(was)
      and privacy.puzzle_in(db, id) is some(edited)
      and edited.has_just_added_rounds(was)
  }

  host = access.host(db, user, id)
  saved_puzzle.change(edit db, host, played => played.add_rounds(shown_limit))
}
