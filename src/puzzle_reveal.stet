// The answer, which everyone is shown once the game is over.
part of puzzle

pub data RevealedMirror { key mirror: Int, seat: Int, is_backward: Bool, path: List<Cell> }

pub data Reveal {
  mirrors: List<RevealedMirror>,
  nudges: List<List<Nudge>>,  // by round, and then by seat
  fewest_rounds: Int,         // for a crew that knew all this from the start
}

fn Puzzle.answer(self) -> Reveal {
  mirrors = List.filled_by(@mirrors.size, index => RevealedMirror {
    mirror: index,
    seat: @mirrors[index].seat,
    is_backward: @mirrors[index].is_backward,
    path: @path(index),
  })

  steps_by_seat = List.filled_by(@choices.size, seat => {
    @mirrors.filter(mirror => mirror.seat == seat).sum(mirror => mirror.start.steps_out())
  })

  Reveal {
    mirrors,
    nudges: @rounds.map(round => round.nudges),
    fewest_rounds: steps_by_seat.max() else 0,
  }
}
