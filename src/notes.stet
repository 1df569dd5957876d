// A player's private notebook for one game.
import calls
import server/backend { User }
import server/private_rows { Private }
import ../share/guess { Guess }
import ../share/writing { Remark }
import ./access { Player }
import ./state { Note, Notebook, State }

const max_notes = 200

pub data ShownNote { key number: Int, stage: Text, text: Text }

// The newest note is first. There's a guess for each of the player's mirrors.
pub data ShownNotebook { notes: List<ShownNote>, guesses: List<Guess> }

export query mine(user: User, db: State, id: Text) -> ShownNotebook {
  player = access.player(db, user, id)
  notebook = access.notebook(db, player)
  ShownNotebook {
    notes: notebook.notes.reversed().map(note => {
      ShownNote { number: note.number, stage: note.stage.title(), text: note.text }
    }),
    guesses: player.game.mirrors_of(player.seat).map(mirror => notebook.guess_about(mirror)),
  }
}

export mutation add(user: User, edit db: State, id: Text, text: Remark) {
  // A note is saved nowhere but in a notebook.
  claim identical(db, State { ..old db, notebooks: db.notebooks })

  player = access.player(db, user, id)
  stage = access.stage_of(db, player)
  if stage is :before {
    fail calls.invalid("Your notebook opens when the game starts.")
  }

  var notebook = access.notebook(db, player)
  if notebook.notes.size >= max_notes {
    fail calls.invalid("Your notebook is full. Delete a note to make room.")
  }

  notebook.notes.push(Note { number: notebook.notes_written, stage, text })
  notebook.notes_written += 1
  save(edit db, player, notebook)
}

// A note is never edited and its number is never reused, so the number says what the player saw.
export mutation delete(user: User, edit db: State, id: Text, number: Int) {
  claim identical(db, State { ..old db, notebooks: db.notebooks })

  player = access.player(db, user, id)
  var notebook = access.notebook(db, player)
  if not notebook.notes.any(note => note.number == number) { return }
  notebook.notes.retain(note => note.number != number)
  save(edit db, player, notebook)
}

pub fn save(edit db: State, player: Player, take notebook: Notebook) {
  db.notebooks.put((player.game_id, player.user_id), Private(player.user_id, notebook))
}
