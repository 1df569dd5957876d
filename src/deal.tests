import ../share/sky { Direction, Nudge, center }

type Lineup = List<MirrorCount> where 1 <= it.size <= max_players

// What a player who knew everything would do. With every spot home, they nudge one out again.
fn best_nudge(mirrors: [Mirror], seat: Int) -> Nudge {
  own = List.filled_by(mirrors.size, index => index).filter(index => mirrors[index].seat == seat)
  index = own.first_where(it => mirrors[it].start != center) else own[0]
  mirror = mirrors[index]
  best = Direction.all.min_by(way => mirror.start.nudged(way, mirror.is_backward).steps_out())
  Nudge { mirror: index, direction: best else :up }
}

test "a crew that knew the deal would always win" (
  counts: Lineup,
  difficulty: Difficulty,
  rolls: [Roll; 18],
) {
  var dealt = new_puzzle(counts, difficulty, rolls, Moment.epoch())
  var known = mirrors_for(counts, difficulty, rolls)
  var round = 1
  while dealt.outcome() is :under_way {
    for seat in 0..counts.size {
      nudge = best_nudge(known, seat)
      dealt.choose(seat, round, nudge, Moment.epoch())
      edit moved = known[nudge.mirror]
      moved.start = moved.start.nudged(nudge.direction, moved.is_backward)
    }

    round += 1
  }

  expect dealt.outcome() is :aligned
}

// The proofs are about calls that return, so this shows that they do.
test "any lineup can be dealt, and played perfectly" (
  counts: Lineup,
  difficulty: Difficulty,
  rolls: [Roll; 18],
) {
  expect puzzle.perfect_play_wins(new_puzzle(counts, difficulty, rolls, Moment.epoch()))
}

test "a deal is what the lobby promised" (
  counts: Lineup,
  difficulty: Difficulty,
  rolls: [Roll; 18],
) {
  mirrors = mirrors_for(counts, difficulty, rolls)
  for seat, count in counts { expect mirrors.count(mirror => mirror.seat == seat) == count }
  expect mirrors.map(mirror => mirror.seat) == mirrors.map(mirror => mirror.seat).sorted()
  expect mirrors.all(mirror => 2 <= mirror.start.steps_out() <= difficulty.reach)
  expect mirrors.count(mirror => mirror.is_backward) == difficulty.backward_count(mirrors.size)
}

test "any mirror may be the backward one, and its spot may start anywhere within reach" {
  var backward = Set<Int>(), starts = Set<Cell>()
  for _ in 0..300 {
    for index, mirror in mirrors_for([2, 2], :gentle, draw_rolls()) {
      if mirror.is_backward { backward.add(index) }
      if index == 3 { starts.add(mirror.start) }
    }
  }

  // There are 8 cells that are two steps out, and 12 that are three.
  expect backward.size == 4 and starts.size == 20
}

// Lets a scene choose the next deal.
pub port Dice {
  // Each mirror's spot will start two steps out, on its bearing.
  load(bearings: [Int], backward: [Int])
  next_roll() -> u16?
}

pub locked type LoadedDice { rolls: Deque<u16> = Deque() }

pub fn LoadedDice.new() -> LoadedDice { LoadedDice {} }

pub LoadedDice is Dice {
  fn load(edit self, bearings: [Int], backward: [Int]) {
    for mirror, bearing in bearings {
      @rolls.push_back(0)
      @rolls.push_back(u16(bearing))
      @rolls.push_back(if backward.has(mirror) { 0 } else { 1 })
    }
  }

  fn next_roll(edit self) -> u16? { @rolls.pop_front() }
}

// Gives `draw` the rolls that were loaded. Any other number is drawn as usual.
pub data DiceFirst {}

pub DiceFirst is Random {
  forward bytes

  fn below(self, n: Int) -> Int {
    if n == 1 << 16 and Dice.next_roll() is some(roll) { return roll }
    Random.below(n)
  }
}
