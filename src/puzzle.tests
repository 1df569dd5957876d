import bytes
import codec
import ../share/guess { Tag }
import ../share/sky { Direction, Spot }

pub const noon = Moment.epoch() + 12h

pub fn at(x: Int, y: Int) -> Cell { Cell { x, y } }
pub fn nudge(mirror: Int, direction: Direction) -> Nudge { Nudge { mirror, direction } }

// The first seat holds mirrors 0 and 1, and the second holds mirror 2. Only mirror 1 is backward.
pub fn small_puzzle(round_limit: Size = 10) -> Puzzle {
  mirrors: List<Mirror> = [
    Mirror { seat: 0, start: at(1, 0), is_backward: false },
    Mirror { seat: 0, start: at(0, 1), is_backward: true },
    Mirror { seat: 1, start: at(1, 1), is_backward: false },
  ]
  Puzzle(mirrors, 2, round_limit, noon)
}

pub fn timed(dealt: Puzzle, pictured: Moment?) -> Puzzle { Puzzle { ..dealt, pictured } }

fn Puzzle.play_round(edit self, nudges: [Nudge]) {
  round = @rounds.size + 1
  for seat, chosen in nudges { @choose(seat, round, chosen, noon) }
}

test "the picture changes only when everyone has chosen, and then by their last choices" {
  var puzzle = small_puzzle()
  puzzle.choose(0, 1, nudge(0, :up), noon)
  puzzle.choose(0, 1, nudge(1, :left), noon)
  expect puzzle.pictures() == small_puzzle().pictures()
  expect puzzle.progress(1).has_chosen == [true, false] and puzzle.progress(1).my_choice is none

  puzzle.choose(1, 1, nudge(2, :down), noon)
  expect puzzle.pictures()[1].spots
    == [Spot { cell: at(1, 0), count: 2 }, Spot { cell: at(1, 1), count: 1 }]
  expect puzzle.progress(1).my_nudges == [nudge(2, :down)]
  expect puzzle.progress(1).has_chosen == [false, false]
}

test "a choice that's taken back holds the round up" {
  var puzzle = small_puzzle()
  puzzle.choose(0, 1, nudge(0, :up), noon)
  puzzle.take_back(0, 1)
  puzzle.choose(1, 1, nudge(2, :down), noon)
  expect puzzle.rounds.is_empty()
}

test "a nudge is refused for someone else's mirror, or for another round" {
  var puzzle = small_puzzle()
  expect puzzle.choose(0, 1, nudge(each(2, 3, -1), :up), noon) fails Refusal.not_your_mirror
  puzzle.play_round([nudge(0, :up), nudge(2, :up)])
  expect puzzle.choose(0, each(1, 3), nudge(0, :up), noon) fails Refusal.wrong_round
  expect puzzle.take_back(0, 1) fails Refusal.wrong_round
}

test "gathering every spot wins, even in the last round, and ends the game" {
  var puzzle = small_puzzle(round_limit: each(2, 3))
  puzzle.play_round([nudge(0, :left), nudge(2, :left)])
  expect puzzle.outcome() is :under_way
  puzzle.play_round([nudge(1, :up), nudge(2, :down)])
  expect puzzle.outcome() is :aligned
  expect puzzle.choose(0, 3, nudge(0, :up), noon) fails Refusal.game_over
}

test "the game is lost if its rounds run out, even with the spots together off the center" {
  var puzzle = small_puzzle(round_limit: 2)
  puzzle.play_round([nudge(0, :up), nudge(2, :up)])
  puzzle.play_round([nudge(1, :left), nudge(2, :down)])
  expect puzzle.pictures()[2].spots == [Spot { cell: at(1, 1), count: 3 }]
  expect puzzle.outcome() is :out_of_rounds
  expect puzzle.choose(0, 3, nudge(0, :up), noon) fails Refusal.game_over
}

test "only the rounds after the usual last one count as extra" {
  var puzzle = small_puzzle(round_limit: 2)
  puzzle.add_rounds(2)
  puzzle.add_rounds(6)
  for expected in [0, 0, 1, 2, 3, 4, 5, 6, 7, 8] {
    puzzle.play_round([nudge(0, :up), nudge(2, :up)])
    expect puzzle.extra_rounds_played() == expected
  }

  expect puzzle.outcome() is :out_of_rounds
}

// The last build that couldn't add rounds saved this row. It's the small puzzle with 14 rounds, in
// round 5, after the second seat has chosen.
const old_row =
  "iK4bqR8KQO2AcYNdxfjXPN0AYuCCBxgLbsCshAJgpAGFX6ICBxgLbsBjSADAOv4CogIHGAtuwGNIAMA6/gKiAgcY"
    + "C27AY0gAwDr+AqICBxgLbsBjSADAOv4CowM4DPRhvH0Agout+LIBAAAAgout+LIAAQEBgout+LIBAQAcALDrDgpgDg=="

test "a game that was saved before rounds could be added has none extra, and can be given some" {
  row = codec.from_base64(old_row) else panic("it's base64")
  var puzzle = bytes.read_row<Puzzle>(row) else panic("the old row can't be read")
  told = puzzle.progress(1)
  expect (puzzle.next_round(), told.round_limit, told.extra_rounds) == (5, 14, 0)
  expect told.my_choice == nudge(2, :down)

  puzzle.add_rounds(14)
  expect puzzle.progress(1) == Progress { ..told, round_limit: 18, extra_rounds: 4 }
}

// The model keeps each spot's coordinates, and moves them as it goes.
test "every picture matches a plain model" (moves: List<(Bool, Direction, Direction)>) {
  var puzzle = small_puzzle(round_limit: 30), cells: List<Cell> = [at(1, 0), at(0, 1), at(1, 1)]
  for (is_second, first_way, second_way) in moves {
    if puzzle.outcome() is not :under_way { return }
    nudges = [nudge(if is_second { 1 } else { 0 }, first_way), nudge(2, second_way)]
    puzzle.play_round(nudges)
    for moved in nudges {
      step = if moved.mirror == 1 { -1 } else { 1 }
      match moved.direction {
        :up => cells[moved.mirror].y += step
        :down => cells[moved.mirror].y -= step
        :right => cells[moved.mirror].x += step
        :left => cells[moved.mirror].x -= step
      }
    }

    picture = copy puzzle.progress(0).pictures[puzzle.rounds.size]
    expect picture.spots.sum(spot => spot.count) == 3
    for cell in cells {
      expect picture.count_at(cell) == cells.count(other => other == cell)
    }
  }
}

test "a player's view is the same whichever spot is whose, and whichever mirrors are backward" {
  shuffled: List<Mirror> = [
    Mirror { seat: 0, start: at(1, 1), is_backward: true },
    Mirror { seat: 0, start: at(1, 0), is_backward: false },
    Mirror { seat: 1, start: at(0, 1), is_backward: false },
  ]
  var one = small_puzzle(), other = Puzzle(shuffled, 2, 10, noon)
  seat = each(0, 1)
  expect one.progress(seat) == other.progress(seat)
}

test "a deal isn't fair if a player is short of time, or can't arrive with the others" {
  expect small_puzzle(round_limit: 2).is_fair() and small_puzzle().fewest_rounds() == 2
  expect not small_puzzle(round_limit: 1).is_fair()

  var uneven = small_puzzle()
  uneven.mirrors[2].start = at(0, 1)
  expect not uneven.is_fair()
}

// ## Sharing and pinning

type SmallMirror = Int where 0 <= it <= 2

type PoolStep =
  | play(is_second: Bool, first_way: Direction, second_way: Direction)
  | switch(is_second_seat: Bool, is_on: Bool)
  | pin(mirror: SmallMirror, on_spot_of: SmallMirror, rounds_back: u8, is_backward: Bool)
  | unpin(SmallMirror)

const holders = [0, 0, 1]

// The model marks each nudge as it's shared, and walks a pin from its picture a round at a time.
data PoolModel {
  rounds: List<List<Nudge>> = [],
  is_on: List<Bool> = [false, false],
  shared: Set<(Int, Int)> = Set(),  // a round's index, and a seat
  pins: List<Pin?> = [none, none, none],
}

fn PoolModel.pin_cell(self, mirror: Int, round: Int) -> Cell? {
  pin = try @pins[mirror]
  var cell = pin.tag.cell
  for n in min(round, pin.tag.after_round)..max(round, pin.tag.after_round) {
    if not @shared.has((n, pin.seat)) { return none }
    moved = @rounds[n][pin.seat]
    step = if pin.is_backward == (round < pin.tag.after_round) { 1 } else { -1 }
    if moved.mirror == mirror {
      cell = at(cell.x + step * moved.direction.dx, cell.y + step * moved.direction.dy)
    }
  }

  cell
}

fn take_step(edit puzzle: Puzzle, edit model: PoolModel, step: PoolStep) {
  match step {
    :play(is_second, first_way, second_way) => {
      nudges = [nudge(if is_second { 1 } else { 0 }, first_way), nudge(2, second_way)]
      puzzle.play_round(nudges)
      model.rounds.push(nudges)
    }
    :switch(is_second_seat, is_on) => {
      seat = if is_second_seat { 1 } else { 0 }
      puzzle.set_sharing(seat, is_on)
      model.is_on[seat] = is_on
    }
    :pin(mirror, on_spot_of, rounds_back, is_backward) => {
      after_round = model.rounds.size - Int(rounds_back) % (model.rounds.size + 1)
      tag = Tag { after_round, cell: puzzle.path(on_spot_of)[after_round] }
      model.pins[mirror] = Pin { mirror, seat: holders[mirror], tag, is_backward }
      puzzle.pin(Pin { mirror, seat: holders[mirror], tag, is_backward })
    }
    :unpin(mirror) => {
      puzzle.unpin(holders[mirror], mirror)
      model.pins[mirror] = none
    }
  }

  for seat in 0..2 {
    if not model.is_on[seat] { continue }
    for n in 0..model.rounds.size { model.shared.add((n, seat)) }
  }
}

test "shared nudges, pins and clashes match a plain model" (steps: List<PoolStep>) {
  var puzzle = small_puzzle(round_limit: 30), model = PoolModel {}
  for step in steps {
    if puzzle.outcome() is not :under_way { return }
    take_step(edit puzzle, edit model, step)
    told = puzzle.progress(0)
    expect told.pool == puzzle.progress(1).pool
    for n, nudges in model.rounds {
      for seat in 0..2 {
        expected = if model.shared.has((n, seat)) { some(nudges[seat]) } else { none }
        expect told.pool.seats[seat].nudges.get(n) == expected
      }
    }

    var clashing_round: Int? = none
    for round in reverse 0..=model.rounds.size {
      cells = List.filled_by(3, mirror => model.pin_cell(mirror, round))
      drawn = told.pool.drawn(round)
      for mirror, cell in cells {
        expect drawn.filter(it => it.pin.mirror == mirror).map(it => it.cell).first() == cell
        spot_count = puzzle.cells_after(round).count(it => it == cell)
        if cell is not none and cells.count(it => it == cell) > spot_count {
          clashing_round = round
        }
      }
    }

    expect told.pool.first_clashes(told.pictures)?.0 == clashing_round
  }
}

test "pins that are right never clash, whatever has been shared" (steps: List<PoolStep>) {
  var puzzle = small_puzzle(round_limit: 30), model = PoolModel {}
  for step in steps {
    if puzzle.outcome() is not :under_way { return }
    made_right: PoolStep = match step {
      :pin(mirror, _, rounds_back, _) => :pin(mirror, mirror, rounds_back, mirror == 1)
      else => step
    }

    take_step(edit puzzle, edit model, made_right)
    expect puzzle.pool().first_clashes(puzzle.pictures()) is none
  }
}
