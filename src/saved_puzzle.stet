// Every change to a puzzle that has been dealt goes through here.
import calls
import server/private_rows { Private }
import ./access { Player }
import ./puzzle { Puzzle, Refusal }
import ./state { State }

// Makes this change to the puzzle of the player's own game and saves it, or tells them why not.
pub fn change(edit db: State, player: Player, make_change: fn(edit Puzzle) fails Refusal) {
  var played = access.started_puzzle(db, player)
  make_change(edit played) catch refusal { fail calls.invalid(explain(refusal)) }
  db.puzzles.put(player.game_id, Private(player.game_id, played))
}

table explain(refusal: Refusal) -> Str {
  :game_over       => access.game_over
  :wrong_round     => "The crew is on another round now. Look at the new picture, and choose again."
  :not_your_mirror => "You can nudge only your own mirrors."
  :not_your_pin    => "That isn't one of your mirrors."
  :no_more_rounds  => "This game has all the extra rounds that it can have."
  :already_added   => "Rounds have just been added. Look at the new number before you add more."
}
