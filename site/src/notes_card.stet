// A player's private notes.
import icons { Icon }
import ../../src/notes { ShownNote }

pub view NotesCard(game_id: Text, notes: List<ShownNote>) {
  <div class="card notes">
    <h2>"Your notes" <OnlyYou/></h2>
    <form
      class="one-line"
      on.submit={
        await Server.notes.add(game_id, form)
        form.reset()
      }
    >
      <div>
        <input
          name="text"
          aria-label="New note"
          placeholder="What did you notice?"
          autocomplete="off"
          required
        />
      </div>
      <button class="icon" aria-label="Add note"><Icon name={icons.plus}/></button>
    </form>
    <ul aria-label="Your notes" tabindex="0">
      for note in notes {
        <li>
          <p>{note.text} " " <small class="muted">{note.stage}</small></p>
          <button
            class="ghost icon small"
            aria-label="Delete {note.text}"
            on.click={await Server.notes.delete(game_id, note.number)}
          >
            <Icon name={icons.trash_2}/>
          </button>
        </li>
      }
    </ul>
    if notes.is_empty() { <p class="muted">"No notes yet."</p> }
  </div>
}

pub view OnlyYou() {
  <small class="only-you"><Icon name={icons.lock}/>"Only you see this"</small>
}
