import ../share/sky { Direction, Spot }

pub const noon = Moment.epoch() + 12h

pub fn at(x: Int, y: Int) -> Cell { Cell { x, y } }
pub fn nudge(mirror: Int, direction: Direction) -> Nudge { Nudge { mirror, direction } }

// The first seat holds mirrors 0 and 1, and the second holds mirror 2. Only mirror 1 is backward.
pub fn small_puzzle(round_limit: Size = 10) -> Puzzle {
  mirrors: List<Mirror> = [
    Mirror { seat: 0, start: at(1, 0), is_backward: false },
    Mirror { seat: 0, start: at(0, 1), is_backward: true },
    Mirror { seat: 1, start: at(1, 1), is_backward: false },
  ]
  Puzzle(mirrors, 2, round_limit, noon)
}

pub fn timed(dealt: Puzzle, pictured: Moment?) -> Puzzle { Puzzle { ..dealt, pictured } }

fn Puzzle.play_round(edit self, nudges: [Nudge]) {
  round = @rounds.size + 1
  for seat, chosen in nudges { @choose(seat, round, chosen, noon) }
}

test "the picture changes only when everyone has chosen, and then by their last choices" {
  var puzzle = small_puzzle()
  puzzle.choose(0, 1, nudge(0, :up), noon)
  puzzle.choose(0, 1, nudge(1, :left), noon)
  expect puzzle.pictures() == small_puzzle().pictures()
  expect puzzle.progress(1).has_chosen == [true, false] and puzzle.progress(1).my_choice is none

  puzzle.choose(1, 1, nudge(2, :down), noon)
  expect puzzle.pictures()[1].spots
    == [Spot { cell: at(1, 0), count: 2 }, Spot { cell: at(1, 1), count: 1 }]
  expect puzzle.progress(1).my_nudges == [nudge(2, :down)]
  expect puzzle.progress(1).has_chosen == [false, false]
}

test "a choice that's taken back holds the round up" {
  var puzzle = small_puzzle()
  puzzle.choose(0, 1, nudge(0, :up), noon)
  puzzle.take_back(0, 1)
  puzzle.choose(1, 1, nudge(2, :down), noon)
  expect puzzle.rounds.is_empty()
}

test "a nudge is refused for someone else's mirror, or for another round" {
  var puzzle = small_puzzle()
  expect puzzle.choose(0, 1, nudge(each(2, 3, -1), :up), noon) fails Refusal.not_your_mirror
  puzzle.play_round([nudge(0, :up), nudge(2, :up)])
  expect puzzle.choose(0, each(1, 3), nudge(0, :up), noon) fails Refusal.wrong_round
  expect puzzle.take_back(0, 1) fails Refusal.wrong_round
}

test "gathering every spot wins, even in the last round, and ends the game" {
  var puzzle = small_puzzle(round_limit: each(2, 3))
  puzzle.play_round([nudge(0, :left), nudge(2, :left)])
  expect puzzle.outcome() is :under_way
  puzzle.play_round([nudge(1, :up), nudge(2, :down)])
  expect puzzle.outcome() is :aligned
  expect puzzle.choose(0, 3, nudge(0, :up), noon) fails Refusal.game_over
}

test "the game is lost if its rounds run out, even with the spots together off the center" {
  var puzzle = small_puzzle(round_limit: 2)
  puzzle.play_round([nudge(0, :up), nudge(2, :up)])
  puzzle.play_round([nudge(1, :left), nudge(2, :down)])
  expect puzzle.pictures()[2].spots == [Spot { cell: at(1, 1), count: 3 }]
  expect puzzle.outcome() is :out_of_rounds
  expect puzzle.choose(0, 3, nudge(0, :up), noon) fails Refusal.game_over
}

// The model keeps each spot's coordinates, and moves them as it goes.
test "every picture matches a plain model" (moves: List<(Bool, Direction, Direction)>) {
  var puzzle = small_puzzle(round_limit: 30), cells: List<Cell> = [at(1, 0), at(0, 1), at(1, 1)]
  for (is_second, first_way, second_way) in moves {
    if puzzle.outcome() is not :under_way { return }
    nudges = [nudge(if is_second { 1 } else { 0 }, first_way), nudge(2, second_way)]
    puzzle.play_round(nudges)
    for moved in nudges {
      step = if moved.mirror == 1 { -1 } else { 1 }
      match moved.direction {
        :up => cells[moved.mirror].y += step
        :down => cells[moved.mirror].y -= step
        :right => cells[moved.mirror].x += step
        :left => cells[moved.mirror].x -= step
      }
    }

    picture = copy puzzle.progress(0).pictures[puzzle.rounds.size]
    expect picture.spots.sum(spot => spot.count) == 3
    for cell in cells {
      expect picture.count_at(cell) == cells.count(other => other == cell)
    }
  }
}

test "a player's view is the same whichever spot is whose, and whichever mirrors are backward" {
  shuffled: List<Mirror> = [
    Mirror { seat: 0, start: at(1, 1), is_backward: true },
    Mirror { seat: 0, start: at(1, 0), is_backward: false },
    Mirror { seat: 1, start: at(0, 1), is_backward: false },
  ]
  var one = small_puzzle(), other = Puzzle(shuffled, 2, 10, noon)
  seat = each(0, 1)
  expect one.progress(seat) == other.progress(seat)
}

test "a deal isn't fair if a player is short of time, or can't arrive with the others" {
  expect small_puzzle(round_limit: 2).is_fair() and small_puzzle().fewest_rounds() == 2
  expect not small_puzzle(round_limit: 1).is_fair()

  var uneven = small_puzzle()
  uneven.mirrors[2].start = at(0, 1)
  expect not uneven.is_fair()
}
