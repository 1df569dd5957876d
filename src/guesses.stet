// A player's private guesses about their own mirrors. They're kept in the player's notebook.
import calls
import server/backend { User }
import ../share/guess { Guess, Tag }
import ../share/sky { Cell }
import ./access { Player }
import ./notes
import ./state { State }

// Guesses that the mirror's spot is the one at (x, y) in the picture from after that round.
export mutation tag(
  user: User,
  edit db: State,
  id: Text,
  mirror: Int,
  after_round: Int,
  x: Int,
  y: Int,
) {
  // A guess is saved nowhere but in a notebook.
  claim identical(db, State { ..old db, notebooks: db.notebooks })

  player = access.player(db, user, id)
  cell = Cell { x, y }
  pictures = access.started_puzzle(db, player).progress(player.seat).pictures
  if (pictures.get(after_round)?.count_at(cell) else 0) == 0 {
    fail calls.invalid("There's no spot there.")
  }

  revise(edit db, player, mirror, guessed => guessed.tag = Tag { after_round, cell })
}

export mutation untag(user: User, edit db: State, id: Text, mirror: Int) {
  claim identical(db, State { ..old db, notebooks: db.notebooks })

  revise(edit db, access.player(db, user, id), mirror, guessed => guessed.tag = none)
}

export mutation set_backward(user: User, edit db: State, id: Text, mirror: Int, is_backward: Bool) {
  claim identical(db, State { ..old db, notebooks: db.notebooks })

  revise(edit db, access.player(db, user, id), mirror, guessed => guessed.is_backward = is_backward)
}

fn revise(edit db: State, player: Player, mirror: Int, change: fn(edit Guess)) {
  if not player.game.has_started { fail calls.invalid("This game hasn't started yet.") }
  if not player.game.mirrors_of(player.seat).has(mirror) {
    fail calls.invalid("That isn't one of your mirrors.")
  }

  var notebook = access.notebook(db, player)
  var guessed = notebook.guess_about(mirror)
  change(edit guessed)
  notebook.guesses.retain(other => other.mirror != mirror)
  notebook.guesses.push(guessed)
  notes.save(edit db, player, notebook)
}
