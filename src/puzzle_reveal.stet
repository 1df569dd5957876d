// The answer, which everyone is shown once the game is over.
part of puzzle

pub data RevealedMirror { key mirror: Int, seat: Int, is_backward: Bool, path: List<Cell> }

pub data Reveal {
  mirrors: List<RevealedMirror>,
  nudges: List<List<Nudge>>,  // by round, and then by seat
  fewest_rounds: Int,         // for a crew that knew all this from the start
}

fn Puzzle.answer(self) -> Reveal {
  // Each mirror is shown as it was dealt, with the path that its spot took.
  claim result.mirrors.size == @mirrors.size
  claim every index, shown in result.mirrors {
    shown.mirror == index
      and shown.seat == @mirrors[index].seat
      and shown.is_backward == @mirrors[index].is_backward
      and shown.path == @path(index)
  }

  claim result.nudges.size == @rounds.size
    and every n, round in @rounds { result.nudges[n] == round.nudges }
  claim result.fewest_rounds == @fewest_rounds()

  mirrors = List.filled_by(@mirrors.size, index => RevealedMirror {
    mirror: index,
    seat: @mirrors[index].seat,
    is_backward: @mirrors[index].is_backward,
    path: @path(index),
  })

  Reveal { mirrors, nudges: @rounds.map(round => round.nudges), fewest_rounds: @fewest_rounds() }
}

// The answer never contradicts what the crew saw. Its paths pass through just the spots that were
// in each picture.
pub proof fn answer_explains_pictures(played: Puzzle, seat: Int) {
  require 0 <= seat < played.choices.size
  claim if played.progress(seat) returns told and told.answer is some(answer) {
    every n, picture in told.pictures {
      picture == picture_of(answer.mirrors.map(shown => shown.path[n]))
    }
  }
}
