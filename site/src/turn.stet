// Choosing a nudge and sending it, whether by the buttons or the keys.
import ../../share/sky { Direction, Nudge }
import ../../src/games { ShownGame }
import ../../src/nudges
import ../../src/puzzle { Progress }
import ./rounds { next_round }

// A nudge is locked from the moment that it's sent, and no other is offered until it's given back.
pub type Choice = undecided | picked(Nudge) | locked(Nudge) | game_over

// The nudge that the page shows, whether or not it's locked.
pub fn Choice.nudge(self) -> Nudge? {
  match self {
    :picked(nudge) | :locked(nudge) => nudge
    :undecided | :game_over => none
  }
}

pub helper own_turn(game: ShownGame, progress: Progress) {
  // The player's selected mirror, which is also the one that a tap on a spot tags.
  pub var mirror = progress.my_choice?.mirror else game.crew[game.my_seat].mirrors[0]
  var direction: Direction? = none
  live round = next_round(progress)

  pub live choice: Choice = if progress.outcome is not :under_way {
    :game_over
  } else if Server.nudges.choose.pending_for(game.id) is some(sent) {
    :locked(Nudge { mirror: sent.mirror, direction: sent.direction })
  } else if progress.my_choice is some(saved) {
    :locked(saved)
  } else if @direction is some(way) {
    :picked(Nudge { mirror: @mirror, direction: way })
  } else {
    :undecided
  }

  task begin_round {
    restart on @round

    @direction = none
  }

  pub fn select(own: Int) { @mirror = own }

  pub fn point(way: Direction) {
    if @choice is :undecided | :picked(_) { @direction = way }
  }

  pub action lock_in() {
    skip if running

    if @choice is :picked(nudge) {
      await Server.nudges.choose(game.id, @round, nudge.mirror, nudge.direction)
    }
  }

  pub fn take_back() { await Server.nudges.take_back(game.id, @round) }
}
