// Sharing one's nudges with the crew, and pinning one's guesses.
import calls { Seen }
import server/backend { User }
import server/private_rows
import ../share/guess { Guess }
import ../share/pool { Pin }
import ./access { Player }
import ./privacy
import ./saved_puzzle
import ./state { State }

export mutation set_sharing(user: User, edit db: State, id: Text, is_on: Bool) {
  claim only_pools(old db, db, id)

  player = access.player(db, user, id)
  saved_puzzle.change(edit db, player, played => played.set_sharing(player.seat, is_on))
}

// Turns off the switch of a seat that's being left, so that its next player chooses for themselves.
pub fn stop_sharing(edit db: State, player: Player, seat: Int) {
  if player.game.has_started {
    saved_puzzle.change(edit db, player, played => played.set_sharing(seat, false))
  }
}

// This takes the guess that's on the screen, so that it never shows the crew some other one.
export mutation pin(user: User, edit db: State, id: Text, seen: Seen<Guess>) {
  claim only_pools(old db, db, id)
  claim if succeeds { copies_guess(old db, db, user.id, id, seen.value) }

  player = access.player(db, user, id)
  guessed = access.notebook(db, player).guess_about(seen.value.mirror)
  seen.check_unchanged(guessed, message: "Your guess has changed. Look at it, and pin it again.")
  tag = guessed.tag else fail calls.invalid("You can pin only a mirror that you've tagged.")
  pinned = Pin { mirror: guessed.mirror, seat: player.seat, tag, is_backward: guessed.is_backward }
  saved_puzzle.change(edit db, player, played => played.pin(pinned))
}

export mutation unpin(user: User, edit db: State, id: Text, mirror: Int) {
  claim only_pools(old db, db, id)

  player = access.player(db, user, id)
  saved_puzzle.change(edit db, player, played => played.unpin(player.seat, mirror))
}

// Whether nothing has changed but this game's switches and pins. So no choice, picture, note or
// guess has, and nor has either time that the wait to take over runs from.
spec fn only_pools(before: State, after: State, id: Str) -> Bool {
  if not identical(after, State { ..before, puzzles: after.puzzles }) { return false }
  if not after.puzzles.differs_only_at(before.puzzles, id) { return false }
  after.puzzles.row(id) == before.puzzles.row(id)
    or (privacy.puzzle_in(before, id) is some(was)
      and privacy.puzzle_in(after, id) is some(edited)
      and edited.is_same_but_for_pool(was))
}

// Whether this guess is in the player's notebook, and is now their seat's pin on its mirror.
spec fn copies_guess(before: State, after: State, user_id: Str, id: Str, guessed: Guess) -> Bool {
  seat = before.games.row(id)?.seat_of(user_id) else return false
  stored = before.notebooks.row((id, user_id)) else return false
  notebook = stored.read(private_rows.read_as(user_id)) else return false
  was = privacy.puzzle_in(before, id) else return false
  edited = privacy.puzzle_in(after, id) else return false
  tag = guessed.tag else return false
  pinned = Pin { mirror: guessed.mirror, seat, tag, is_backward: guessed.is_backward }
  notebook.guesses.has(guessed) and edited.has_just_pinned(was, pinned)
}
