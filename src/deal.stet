// Decides where each spot starts and which mirrors are backward.
import ../share/setup { Difficulty, MirrorCount, first_mirror, max_mirrors_each, max_players }
import ../share/sky { Cell }
import ./puzzle { Mirror, Puzzle, is_fair_to, is_held_as_shown, steps_at_start }

// The random numbers for one mirror. They're drawn first, since a change to the store can't draw.
pub data Roll { steps: u16, bearing: u16, mounting: u16 }

pub fn draw_rolls() -> List<Roll> {
  List.filled_by(max_players * max_mirrors_each, _ => {
    Roll { steps: draw(), bearing: draw(), mounting: draw() }
  })
}

fn draw() -> u16 { u16(Random.below(1 << 16)) }

const least_steps = 2

pub fn new_puzzle(
  mirror_counts: [MirrorCount],
  difficulty: Difficulty,
  rolls: [Roll],
  now: Moment,
) -> Puzzle {
  claim result.has_seats_for(mirror_counts) and result.is_unplayed()
  claim result.latest_picture_time() == now
  claim result.is_as_promised(mirror_counts, difficulty)
  claim if result.is_fair() returns is_fair { is_fair }

  usual_rounds = difficulty.usual_rounds(mirror_counts)
  mirrors = mirrors_for(mirror_counts, difficulty, rolls)
  prove every seat in 0..mirror_counts.size { mirrors.any(mirror => mirror.seat == seat) }
  prove every seat in 0..mirror_counts.size { is_fair_to(mirrors, usual_rounds, seat) }
  Puzzle(mirrors, mirror_counts.size, usual_rounds, now)
}

fn mirrors_for(
  mirror_counts: [MirrorCount],
  difficulty: Difficulty,
  rolls: [Roll],
) -> List<Mirror> {
  claim result.size == first_mirror(mirror_counts, mirror_counts.size)
  claim every index, mirror in result { is_held_as_shown(mirror_counts, index, mirror.seat) }
  claim every seat, count in mirror_counts { result.count(mirror => mirror.seat == seat) == count }
  claim every mirror in result { 2 <= mirror.start.steps_out() <= difficulty.reach }
  claim result.count(mirror => mirror.is_backward) == difficulty.backward_count(result.size)
  claim every seat, count in mirror_counts {
    steps_at_start(result, seat) <= count * difficulty.reach
      and steps_at_start(result, seat) % 2 == steps_at_start(result, 0) % 2
  }

  total = mirror_counts.sum(count => Int(count))
  is_backward = lowest_rollers(rolls[..total], difficulty.backward_count(total))
  var mirrors = List<Mirror>(), parity: Int? = none
  for seat, count in mirror_counts {
    invariant mirrors.size == first_mirror(mirror_counts, seat)
    invariant every index, mirror in mirrors {
      mirror.seat < seat
        and is_held_as_shown(mirror_counts, index, mirror.seat)
        and mirror.is_backward == is_backward[index]
        and 2 <= mirror.start.steps_out() <= difficulty.reach
    }

    invariant every done in 0..seat {
      mirrors.count(mirror => mirror.seat == done) == mirror_counts[done]
    }

    invariant (parity is none) == (seat == 0)
    invariant every done in 0..seat {
      0 <= steps_at_start(mirrors, done) <= mirror_counts[done] * difficulty.reach
        and parity == steps_at_start(mirrors, done) % 2
    }

    first = mirrors.size
    distances = distances_for(rolls[first..first + count], difficulty.reach, parity)
    parity = distances.sum() % 2
    mirrors += List.filled_by(count, offset => Mirror {
      seat,
      start: cell_at(distances[offset], rolls[first + offset].bearing),
      is_backward: is_backward[first + offset],
    })
  }

  mirrors
}

// Whether each roll is among the `count` lowest.
fn lowest_rollers(rolls: [Roll], count: Int) -> List<Bool> {
  require 0 <= count <= rolls.size
  claim result.size == rolls.size and result.count(is_low => is_low) == count

  var indexes = List.filled_by(rolls.size, index => index)
  indexes.sort_by(index => rolls[index].mounting)
  var is_among = List.filled(rolls.size, false)
  for place in 0..count {
    invariant is_among.size == rolls.size and is_among.count(is_low => is_low) == place
    invariant every later in place..rolls.size { not is_among[indexes[later]] }

    is_among[indexes[place]] = true
  }

  is_among
}

// How far out each of one player's spots starts. Everyone has to nudge in every round, so a player
// who is an odd number of steps from home could never arrive together with one who is an even
// number away. So the total is made to match the earlier players' `parity`.
fn distances_for(rolls: [Roll], reach: Int, parity: Int?) -> List<Int> {
  require not rolls.is_empty() and reach > least_steps
  claim result.size == rolls.size and every steps in result { least_steps <= steps <= reach }
  claim if parity is some(wanted) and 0 <= wanted <= 1 { result.sum() % 2 == wanted }

  var distances = rolls.map(roll => least_steps + Int(roll.steps) % (reach - least_steps + 1))
  if parity is some(wanted) and distances.sum() % 2 != wanted {
    distances[0] += if distances[0] < reach { 1 } else { -1 }
  }

  distances
}

// The cells that are `steps` from the center make a diamond, and `bearing` picks one of them.
fn cell_at(steps: Int, bearing: u16) -> Cell {
  require steps >= 1
  claim result.steps_out() == steps

  along = Int(bearing) / 4 % steps
  match bearing % 4 {
    0 => Cell { x: steps - along, y: along }
    1 => Cell { x: -along, y: steps - along }
    2 => Cell { x: along - steps, y: -along }
    else => Cell { x: along, y: along - steps }
  }
}
