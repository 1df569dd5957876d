// Sharing one's nudges with the crew.
import calls
import server/backend { User }
import server/private_rows { Private }
import ./access { Player }
import ./nudges { explain }
import ./puzzle { Puzzle }
import ./state { State }

export mutation set_sharing(user: User, edit db: State, id: Text, is_on: Bool) {
  claim identical(db, State { ..old db, puzzles: db.puzzles })

  player = access.player(db, user, id)
  set_switch(edit db, player, player.seat, is_on)
}

// Turns off the switch of a seat that's being left, so that its next player chooses for themselves.
pub fn stop_sharing(edit db: State, player: Player, seat: Int) {
  if player.game.has_started { set_switch(edit db, player, seat, false) }
}

fn set_switch(edit db: State, player: Player, seat: Int, is_on: Bool) {
  var played = access.started_puzzle(db, player)
  played.set_sharing(seat, is_on) catch refusal { fail calls.invalid(explain(refusal)) }
  db.puzzles.put(player.game_id, Private(player.game_id, played))
}
