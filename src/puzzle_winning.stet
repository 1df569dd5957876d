// Proves that a fair deal can be won, and in how few rounds. The server only calls `is_fair` and
// `fewest_rounds`.
part of puzzle

// How many steps this seat's spots start from the center, in all.
pub fn steps_dealt(mirrors: [Mirror], seat: Int) -> Int {
  claim result == steps_at_start(mirrors, seat)

  mirrors.sum(mirror => if mirror.seat == seat { mirror.start.steps_out() } else { 0 })
}

pub spec fn steps_at_start(mirrors: [Mirror], seat: Int) -> Int {
  mirrors.sum(mirror => if mirror.seat == seat {
    distance(mirror.start.x, mirror.start.y)
  } else {
    0
  })
}

pub spec fn distance(x: Int, y: Int) -> Int { max(x, -x) + max(y, -y) }

// The player who starts farthest out sets the pace.
fn Puzzle.fewest_rounds(self) -> Int {
  claim every seat in 0..@choices.size { steps_at_start(@mirrors, seat) <= result }
  claim if @choices.is_empty() {
    result == 0
  } else {
    any seat in 0..@choices.size { steps_at_start(@mirrors, seat) == result }
  }

  List.filled_by(@choices.size, seat => steps_dealt(@mirrors, seat)).max() else 0
}

// Everyone has a mirror and enough time, and they're all an even number of steps from home, or else
// all an odd number.
pub fn Puzzle.is_fair(self) -> Bool {
  claim result == every seat in 0..@choices.size { is_fair_to(@mirrors, @round_limit, seat) }

  every seat in 0..@choices.size {
    @mirrors.any(mirror => mirror.seat == seat)
      and steps_dealt(@mirrors, seat) <= @round_limit
      and steps_dealt(@mirrors, seat) % 2 == steps_dealt(@mirrors, 0) % 2
  }
}

pub spec fn is_fair_to(mirrors: [Mirror], round_limit: Int, seat: Int) -> Bool {
  mirrors.any(mirror => mirror.seat == seat)
    and steps_at_start(mirrors, seat) <= round_limit
    and steps_at_start(mirrors, seat) % 2 == steps_at_start(mirrors, 0) % 2
}

// ## How far there is to go

// These follow a spot by adding up its nudges. `path` is proved to agree with them.
spec fn shift(round: Round, index: Int, mirror: Mirror, is_x: Bool) -> Int {
  nudge = round.nudges.get(mirror.seat) else return 0
  if nudge.mirror != index { return 0 }
  step = if is_x { nudge.direction.dx } else { nudge.direction.dy }
  if mirror.is_backward { -step } else { step }
}

spec fn x_after(rounds: [Round], index: Int, mirror: Mirror) -> Int {
  mirror.start.x + rounds.sum(round => shift(round, index, mirror, true))
}

spec fn y_after(rounds: [Round], index: Int, mirror: Mirror) -> Int {
  mirror.start.y + rounds.sum(round => shift(round, index, mirror, false))
}

spec fn spot_steps(mirrors: [Mirror], rounds: [Round], index: Int) -> Int {
  mirror = mirrors.get(index) else return 0
  distance(x_after(rounds, index, mirror), y_after(rounds, index, mirror))
}

spec fn own_steps(mirrors: [Mirror], rounds: [Round], seat: Int, index: Int) -> Int {
  claim result >= 0

  if mirrors.get(index)?.seat == seat { spot_steps(mirrors, rounds, index) } else { 0 }
}

// How many steps this seat's spots are from the center after these rounds, in all.
spec fn steps_left(mirrors: [Mirror], rounds: [Round], seat: Int) -> Int {
  range_list(0, mirrors.size).sum(index => own_steps(mirrors, rounds, seat, index))
}

proof fn all_steps_are_left_at_first(mirrors: [Mirror], seat: Int) {
  claim steps_left(mirrors, [], seat) == steps_at_start(mirrors, seat)
}

proof fn no_steps_left_means_home(mirrors: [Mirror], rounds: [Round], seat: Int) {
  claim steps_left(mirrors, rounds, seat) >= 0
  claim (steps_left(mirrors, rounds, seat) == 0) == every index, mirror in mirrors {
    mirror.seat != seat or spot_steps(mirrors, rounds, index) == 0
  }
}

// A round takes the one spot that a seat nudged a step in or a step out.
proof fn round_moves_one_step(mirrors: [Mirror], rounds: [Round], round: Round, seat: Int) {
  require 0 <= seat < round.nudges.size and holds(mirrors, seat, round.nudges[seat].mirror)

  spec moved = round.nudges[seat].mirror
  spec change = spot_steps(mirrors, rounds + [round], moved) - spot_steps(mirrors, rounds, moved)
  claim change == 1 or change == -1
  claim steps_left(mirrors, rounds + [round], seat) == steps_left(mirrors, rounds, seat) + change

  sum_differs_at(
    range_list(0, mirrors.size),
    moved,
    index => own_steps(mirrors, rounds, seat, index),
    index => own_steps(mirrors, rounds + [round], seat, index),
  )
}

// ## No crew is faster

proof fn one_step_each_round(mirrors: [Mirror], rounds: [Round], seat: Int) {
  require every round in rounds {
    round.nudges.get(seat) is some(nudge) and holds(mirrors, seat, nudge.mirror)
  }

  claim steps_left(mirrors, rounds, seat) >= steps_at_start(mirrors, seat) - rounds.size

  if rounds.last() is some(last) {
    earlier = rounds[..rounds.size - 1]
    one_step_each_round(mirrors, earlier, seat)
    round_moves_one_step(mirrors, earlier, last, seat)
    prove earlier + [last] == rounds
  } else {
    all_steps_are_left_at_first(mirrors, seat)
  }
}

pub proof fn nobody_wins_sooner(won: Puzzle) {
  require won.outcome() is :aligned
  claim won.fewest_rounds() <= won.rounds.size

  prove every seat in 0..won.choices.size {
    steps_at_start(won.mirrors, seat) <= won.rounds.size
  } by {
    one_step_each_round(won.mirrors, won.rounds, seat)
    no_steps_left_means_home(won.mirrors, won.rounds, seat)
  }
}

// ## A crew that knows the deal wins

// Brings one of this seat's spots a step nearer. With all of them home, it has to take one out.
fn Puzzle.best_nudge(self, seat: Int) -> Nudge {
  proved require @mirrors.any(mirror => mirror.seat == seat)
  claim holds(@mirrors, seat, result.mirror)
  claim every round: Round {
    if round.nudges.get(seat) == result and steps_left(@mirrors, @rounds, seat) > 0 {
      spot_steps(@mirrors, @rounds + [round], result.mirror)
        < spot_steps(@mirrors, @rounds, result.mirror)
    }
  }

  proof no_steps_left_means_home(@mirrors, @rounds, seat)
  for index, mirror in @mirrors {
    invariant every done in 0..index {
      @mirrors[done].seat != seat or spot_steps(@mirrors, @rounds, done) == 0
    }

    cell = @path(index)[@rounds.size]
    if mirror.seat == seat and cell != center {
      return Nudge { mirror: index, direction: way_in(cell, mirror.is_backward) }
    }
  }

  own = @mirrors.find_where(mirror => mirror.seat == seat) else panic("every seat has a mirror")
  Nudge { mirror: own, direction: :up }
}

fn way_in(cell: Cell, is_backward: Bool) -> Direction {
  if cell.x != 0 {
    if (cell.x > 0) == is_backward { :right } else { :left }
  } else {
    if (cell.y > 0) == is_backward { :up } else { :down }
  }
}

fn Puzzle.choose_all(edit self, nudges: [Nudge]) {
  spec was = old self
  proved require @outcome() is :under_way and @choices.all(choice => choice is none)
  proved require nudges.size == @choices.size and nudges.size > 0
  proved require every seat, nudge in nudges { holds(@mirrors, seat, nudge.mirror) }
  claim succeeds
  claim @has_same_deal(was) and @is_called_off == was.is_called_off
  claim @choices.size == was.choices.size and @choices.all(choice => choice is none)
  claim @rounds.size == was.rounds.size + 1 and @rounds[..was.rounds.size] == was.rounds
  claim @rounds[was.rounds.size].nudges == nudges

  round = @next_round()
  last = nudges.size - 1
  for seat in 0..last {
    invariant @has_same_deal(was) and @is_called_off == was.is_called_off
    invariant @rounds == was.rounds and @choices.size == nudges.size
    invariant every other, choice in @choices {
      if other < seat { choice == nudges[other] } else { choice is none }
    }

    @choose(seat, round, nudges[seat], Moment.epoch())
  }

  @choose(last, round, nudges[last], Moment.epoch())
}

// Plays any fair deal by the real `choose`. No nudge is refused, and the crew wins in the number of
// rounds that the answer gives.
pub fn perfect_play_wins(take played: Puzzle) -> Bool {
  require played.is_unplayed() and played.is_fair()
  claim succeeds and result

  spec dealt = played
  fewest = played.fewest_rounds()
  prove every seat in 0..dealt.choices.size {
    steps_left(dealt.mirrors, [], seat) == steps_at_start(dealt.mirrors, seat)
  } by {
    all_steps_are_left_at_first(dealt.mirrors, seat)
  }

  prove fewest <= dealt.round_limit
  for done in 0..fewest {
    invariant played.has_same_deal(dealt) and not played.is_called_off
    invariant played.choices.size == dealt.choices.size
      and played.choices.all(choice => choice is none)
    invariant played.rounds.size == done
    invariant every seat in 0..dealt.choices.size {
      can_arrive(steps_left(dealt.mirrors, played.rounds, seat), fewest - done)
    }

    outcome = played.outcome()
    prove every seat in 0..dealt.choices.size {
      if outcome is :aligned { steps_at_start(dealt.mirrors, seat) <= done }
    } by {
      one_step_each_round(dealt.mirrors, played.rounds, seat)
      no_steps_left_means_home(dealt.mirrors, played.rounds, seat)
    }

    if outcome is not :under_way { return false }
    played.play_best_round()
  }

  prove every index, mirror in dealt.mirrors {
    spot_steps(dealt.mirrors, played.rounds, index) == 0
  } by {
    no_steps_left_means_home(dealt.mirrors, played.rounds, mirror.seat)
  }

  played.outcome() is :aligned and played.rounds.size == fewest
}

// With steps to spare, a spot goes out and comes back.
spec fn can_arrive(steps: Int, rounds: Int) -> Bool {
  0 <= steps <= rounds and (rounds - steps) % 2 == 0
}

fn Puzzle.play_best_round(edit self) {
  spec was = old self
  proved require @outcome() is :under_way
    and @choices.all(choice => choice is none)
    and @choices.size > 0
  proved require every seat in 0..@choices.size { @mirrors.any(mirror => mirror.seat == seat) }
  claim succeeds
  claim @has_same_deal(was) and @is_called_off == was.is_called_off
  claim @choices.size == was.choices.size and @choices.all(choice => choice is none)
  claim @rounds.size == was.rounds.size + 1
  claim every seat in 0..@choices.size {
    before = steps_left(@mirrors, was.rounds, seat)
    steps_left(@mirrors, @rounds, seat) == if before > 0 { before - 1 } else { 1 }
  }

  nudges = List.filled_by(@choices.size, seat => @best_nudge(seat))
  @choose_all(nudges)
  spec round = @rounds[was.rounds.size]
  prove @rounds == was.rounds + [round]
  prove every seat in 0..@choices.size {
    before = steps_left(@mirrors, was.rounds, seat)
    steps_left(@mirrors, @rounds, seat) == if before > 0 { before - 1 } else { 1 }
  } by {
    round_moves_one_step(@mirrors, was.rounds, round, seat)
    no_steps_left_means_home(@mirrors, was.rounds, seat)
    no_steps_left_means_home(@mirrors, @rounds, seat)
  }
}
