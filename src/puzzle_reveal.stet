// The answer, which everyone is shown once the game is over.
part of puzzle

pub data RevealedMirror { key mirror: Int, seat: Int, is_backward: Bool, path: List<Cell> }

pub data Verdict { key mirror: Int, is_right: Bool }

pub data Reveal {
  mirrors: List<RevealedMirror>,
  nudges: List<List<Nudge>>,  // by round, and then by seat
  fewest_rounds: Int,         // for a crew that knew all this from the start
  verdicts: List<Verdict>,    // one for each pin
}

fn Puzzle.answer(self) -> Reveal {
  // Each mirror is shown as it was dealt, with the path that its spot took.
  claim result.mirrors.size == @mirrors.size
  claim every index, shown in result.mirrors {
    shown.mirror == index
      and shown.seat == @mirrors[index].seat
      and shown.is_backward == @mirrors[index].is_backward
      and shown.path == @path(index)
  }

  claim result.nudges.size == @rounds.size
    and every n, round in @rounds { result.nudges[n] == round.nudges }
  claim result.fewest_rounds == @fewest_rounds()

  // A pin is right if its mirror's spot was in that cell in that picture, and is mounted as pinned.
  claim result.verdicts.size == @pins.size
  claim every i, pin in @pins {
    result.verdicts[i].mirror == pin.mirror
      and result.verdicts[i].is_right
        == (0 <= pin.tag.after_round <= @rounds.size
          and @cells_after(pin.tag.after_round)[pin.mirror] == pin.tag.cell
          and @mirrors[pin.mirror].is_backward == pin.is_backward)
  }

  mirrors = List.filled_by(@mirrors.size, index => RevealedMirror {
    mirror: index,
    seat: @mirrors[index].seat,
    is_backward: @mirrors[index].is_backward,
    path: @path(index),
  })

  verdicts = @pins.map(pin => Verdict {
    mirror: pin.mirror,
    is_right: mirrors[pin.mirror].path.get(pin.tag.after_round) == pin.tag.cell
      and mirrors[pin.mirror].is_backward == pin.is_backward,
  })

  nudges = @rounds.map(round => round.nudges)
  Reveal { mirrors, nudges, fewest_rounds: @fewest_rounds(), verdicts }
}

// The answer never contradicts what the crew saw. Its paths pass through just the spots that were
// in each picture.
pub proof fn answer_explains_pictures(played: Puzzle, seat: Int) {
  require 0 <= seat < played.choices.size
  claim if played.progress(seat) returns told and told.answer is some(answer) {
    every n, picture in told.pictures {
      picture == picture_of(answer.mirrors.map(shown => shown.path[n]))
    }
  }
}
