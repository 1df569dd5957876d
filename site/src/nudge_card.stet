// Where a player chooses their nudge, and then waits for the others.
import icons { Icon }
import ../../share/setup { mirror_name }
import ../../share/sky { Direction, Nudge }
import ../../src/games { ShownGame }
import ../../src/nudges
import ../../src/puzzle { Progress }
import ./keys { KeysButton }
import ./names
import ./pictures { nudge_name }
import ./rounds { next_round }
import ./telescope { MirrorChip }

// `planned` is the nudge that the player has in mind. It's locked from the moment that it's sent.
pub view NudgeCard(
  game: ShownGame,
  progress: Progress,
  planned: Nudge?,
  is_locked: Bool,
  edit mirror: Int,
  on.point: Direction,
  on.lock_in,
) {
  live round = next_round(progress)

  <div class="card nudge-card" tabindex="-1">
    <div class="heading">
      <h2>"Your nudge"</h2><KeysButton mirrors={game.crew[game.my_seat].mirrors}/>
    </div>
    <div class="pickers">
      <div class="own-mirrors" role="group" aria-label="Mirror">
        for own in game.crew[game.my_seat].mirrors {
          <button
            class="plain"
            aria-label="Mirror {mirror_name(own)}"
            aria-pressed={own == @mirror}
            on.click={@mirror = own}
          >
            <MirrorChip mirror={own} seat={game.my_seat}/>
          </button>
        }
      </div>
      <div class="pad" role="group" aria-label="Direction">
        for way in Direction.all {
          <button
            class="icon way-{way.name}"
            aria-label="Nudge {way.name}"
            aria-pressed={planned == Nudge { mirror: @mirror, direction: way }}
            disabled={is_locked}
            on.click={on.point(way)}
          >
            <Icon name={arrow(way)}/>
          </button>
        }
      </div>
    </div>
    if progress.my_choice is some(choice) {
      <p role="status">
        "You chose " <b>{nudge_name(choice)}</b> ". Waiting for {awaited(game, progress)}."
      </p>
      <button on.click={await Server.nudges.take_back(game.id, @round)}>"Change my nudge"</button>
    } else if planned is some(nudge) {
      <button class="primary" aria-busy={is_locked} on.click={on.lock_in()}>
        "Lock in {nudge_name(nudge)}"
      </button>
    } else {
      <button disabled>"Pick a direction"</button>
    }
  </div>
}

fn awaited(game: ShownGame, progress: Progress) -> Text {
  undecided = game.crew.filter(mate => not progress.has_chosen[mate.seat])
  names.list(undecided.map(mate => if mate.id is none { "a substitute" } else { mate.name }))
}

table arrow(direction: Direction) -> icons.Drawing {
  :up    => icons.arrow_up
  :down  => icons.arrow_down
  :left  => icons.arrow_left
  :right => icons.arrow_right
}
