// What the players choose to show each other while a game is on.
part of puzzle

// A seat's switch. Turning it on shares every round so far, so what's shared never has a gap.
pub type Sharing = on | off(rounds_shared: Size)

fn Puzzle.sharing_of(self, seat: Int) -> Sharing { @sharing.get(seat) else :off(0) }

fn Puzzle.rounds_shared(self, seat: Int) -> Size {
  match @sharing_of(seat) {
    :on => @rounds.size
    :off(count) => count
  }
}

pub fn Puzzle.set_sharing(edit self, seat: Int, is_on: Bool) {
  require 0 <= seat < @choices.size
  spec was = old self
  claim succeeds == (was.outcome() is :under_way)
  claim if fails { identical(self, was) }
  claim identical(self, Puzzle { ..was, sharing: @sharing })
  claim every other in 0..@choices.size {
    other == seat or @sharing_of(other) == was.sharing_of(other)
  }

  claim if succeeds {
    (@sharing_of(seat) is :on) == is_on
      and @rounds_shared(seat) == if is_on { @rounds.size } else { was.rounds_shared(seat) }
  }

  @check_open(@next_round())
  switch: Sharing = if is_on { :on } else { :off(@rounds_shared(seat)) }
  @sharing = List.filled_by(@choices.size, other => {
    if other == seat { switch } else { @sharing_of(other) }
  })
}

fn Puzzle.pool(self) -> Pool {
  // Each seat shows just the rounds that it has shared, and what it really played in them.
  claim result.seats.size == @choices.size
  claim every seat, shared in result.seats {
    shared.is_on == (@sharing_of(seat) is :on)
      and shared.nudges.size == @rounds_shared(seat)
      and every n, nudge in shared.nudges { n < @rounds.size and nudge == @rounds[n].nudges[seat] }
  }

  seats = List.filled_by(@choices.size, seat => SharedNudges {
    is_on: @sharing_of(seat) is :on,
    nudges: @rounds[..@rounds_shared(seat)].map(round => round.nudges[seat]),
  })

  Pool { seats }
}
