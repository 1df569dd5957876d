// Where a player chooses their nudge, and then waits for the others.
import icons { Icon }
import ../../share/setup { mirror_name }
import ../../share/sky { Direction, Nudge }
import ../../src/games { ShownGame }
import ../../src/puzzle { Progress }
import ./keys { KeysButton }
import ./names
import ./pictures { nudge_name }
import ./telescope { MirrorChip }
import ./turn { own_turn }

pub view NudgeCard(game: ShownGame, progress: Progress, turn: own_turn) {
  live is_locked = turn.choice is :locked(_)

  <div class="card nudge-card" tabindex="-1">
    <div class="heading">
      <h2>"Your nudge"</h2><KeysButton mirrors={game.crew[game.my_seat].mirrors}/>
    </div>
    <div class="pickers">
      <div class="own-mirrors" role="group" aria-label="Mirror">
        for own in game.crew[game.my_seat].mirrors {
          <button
            class="plain"
            aria-label="Mirror {mirror_name(own)}"
            aria-pressed={own == turn.mirror}
            on.click={turn.select(own)}
          >
            <MirrorChip mirror={own} seat={game.my_seat}/>
          </button>
        }
      </div>
      <div class="pad" role="group" aria-label="Direction">
        for way in Direction.all {
          <button
            class="icon way-{way.name}"
            aria-label="Nudge {way.name}"
            aria-pressed={turn.choice.nudge() == Nudge { mirror: turn.mirror, direction: way }}
            disabled={@is_locked}
            on.click={turn.point(way)}
          >
            <Icon name={arrow(way)}/>
          </button>
        }
      </div>
    </div>
    if progress.my_choice is some(saved) {
      <p role="status">
        "You chose " <b>{nudge_name(saved)}</b> ". Waiting for {awaited(game, progress)}."
      </p>
      <button on.click={await turn.take_back()}>"Change my nudge"</button>
    } else if turn.choice.nudge() is some(nudge) {
      <button class="primary" aria-busy={@is_locked} on.click={turn.lock_in()}>
        "Lock in {nudge_name(nudge)}"
      </button>
    } else {
      <button disabled>"Pick a direction"</button>
    }
  </div>
}

fn awaited(game: ShownGame, progress: Progress) -> Text {
  undecided = game.crew.filter(mate => not progress.has_chosen[mate.seat])
  names.list(undecided.map(mate => if mate.id is none { "a substitute" } else { mate.name }))
}

table arrow(direction: Direction) -> icons.Drawing {
  :up    => icons.arrow_up
  :down  => icons.arrow_down
  :left  => icons.arrow_left
  :right => icons.arrow_right
}
