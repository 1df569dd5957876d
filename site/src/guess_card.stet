// A player's guesses about their own mirrors, and the buttons that change or pin them.
import calls
import icons { Icon }
import ../../share/guess { Guess }
import ../../share/pool { Pin }
import ../../share/setup { mirror_name }
import ../../src/games { ShownGame }
import ../../src/guesses
import ../../src/pooling
import ../../src/puzzle { Progress }
import ./notes_card { OnlyYou }
import ./pictures { cell_name }
import ./rounds { rounds_played }
import ./telescope { MirrorChip }

pub view GuessCard(game: ShownGame, progress: Progress, my_guesses: List<Guess>, selected: Int) {
  <div class="card">
    <h2>"Your guesses" <OnlyYou/></h2>
    <ul class="guesses" tabindex="-1">
      for saved in my_guesses {
        <GuessRow
          game={game}
          progress={progress}
          saved={saved}
          is_selected={saved.mirror == selected}
        />
      }
    </ul>
  </div>
}

view GuessRow(game: ShownGame, progress: Progress, saved: Guess, is_selected: Bool) {
  live name = mirror_name(saved.mirror)

  // Backward shows as it was last pressed, even if the server hasn't answered yet.
  live sent = Server.guesses.set_backward.pending.last_where(
    call => call.args.id == game.id and call.args.mirror == saved.mirror
  )
  live guessed = Guess { ..saved, is_backward: @sent?.args.is_backward else saved.is_backward }

  // These are actions because a button that awaited its save would drop a change of mind.
  action untag() {
    overlap if running

    await Server.guesses.untag(game.id, saved.mirror)
  }

  action set_backward(is_backward: Bool) {
    overlap if running

    await Server.guesses.set_backward(game.id, saved.mirror, is_backward)
  }

  <li>
    <MirrorChip mirror={saved.mirror} seat={game.my_seat}/>
    <Whereabouts guessed={@guessed} progress={progress} is_selected={is_selected}/>
    if saved.tag is not none {
      <button
        class="ghost icon small"
        aria-label="Untag {@name}"
        aria-busy={untag.running}
        data-tip="Remove the tag"
        on.click={untag()}
      >
        <Icon name={icons.x}/>
      </button>
    }
    <button
      class="small mounting"
      aria-label="{@name} is backward"
      aria-pressed={@guessed.is_backward}
      on.click={set_backward(not @guessed.is_backward)}
    >
      <Icon name={if @guessed.is_backward { icons.square_check } else { icons.square }}/>
      "Backward"
    </button>
    <PinButtons game_id={game.id} guessed={@guessed} pin={progress.pool.pin_on(saved.mirror)}/>
  </li>
}

// A pin can be there with no tag, as when it was made by the seat's last player.
view PinButtons(game_id: Text, guessed: Guess, pin: Pin?) {
  live name = mirror_name(guessed.mirror)
  live decision = calls.deciding_on(guessed)
  live is_as_pinned = pin?.tag == guessed.tag and pin?.is_backward == guessed.is_backward

  // These are actions because a button that awaited its save would drop a change of mind.
  action put_pin() {
    overlap if running

    await Server.pooling.pin(game_id, @decision.seen)
  }

  action unpin() {
    overlap if running

    await Server.pooling.unpin(game_id, guessed.mirror)
  }

  if guessed.tag is not none or pin is not none {
    <div class="pinning">
      if guessed.tag is none or @is_as_pinned {
        <small class="muted"><Icon name={icons.map_pin}/>"Pinned for the crew"</small>
      } else {
        <button
          class="ghost small"
          aria-label={
            if pin is none { "Pin {@name} for the crew" } else { "Replace {@name}'s pin" }
          }
          aria-busy={put_pin.running}
          on.click={put_pin()}
        >
          <Icon name={icons.map_pin}/>
          if pin is none { "Pin for the crew" } else { "Replace pin" }
        </button>
      }
      if pin is not none {
        <button
          class="ghost small"
          aria-label="Unpin {@name}"
          aria-busy={unpin.running}
          on.click={unpin()}
        >
          "Unpin"
        </button>
      }
    </div>
  }
}

view Whereabouts(guessed: Guess, progress: Progress, is_selected: Bool) {
  live latest = rounds_played(progress)

  <p>
    if guessed.cell_after(@latest, progress.my_nudges) is some(cell) {
      "At {cell_name(cell)}"
      if first_miss(guessed, progress) is some(round) {
        <small class="danger">
          if round == 0 { "Doesn't fit at first" } else { "Doesn't fit round {round}" }
        </small>
      }
    } else {
      <span class="muted">
        if is_selected { "Tap a spot to tag it" } else { "Not tagged" }
      </span>
    }
  </p>
}

// The first picture in which the guess puts the spot where there's no light.
fn first_miss(guessed: Guess, progress: Progress) -> Int? {
  for round, picture in progress.pictures {
    if picture.count_at(try guessed.cell_after(round, progress.my_nudges)) == 0 { return round }
  }

  none
}
