// Decides where each spot starts and which mirrors are backward.
import ../share/setup { Difficulty, MirrorCount, max_mirrors_each, max_players }
import ../share/sky { Cell }
import ./puzzle { Mirror, Puzzle }

// The random numbers for one mirror. They're drawn first, since a change to the store can't draw.
pub data Roll { steps: u16, bearing: u16, mounting: u16 }

pub fn draw_rolls() -> List<Roll> {
  List.filled_by(max_players * max_mirrors_each, _ => {
    Roll { steps: draw(), bearing: draw(), mounting: draw() }
  })
}

fn draw() -> u16 { u16(Random.below(1 << 16)) }

const least_steps = 2

pub fn new_puzzle(mirror_counts: [MirrorCount], difficulty: Difficulty, rolls: [Roll]) -> Puzzle {
  round_limit = difficulty.round_limit(mirror_counts)
  Puzzle(mirrors_for(mirror_counts, difficulty, rolls), mirror_counts.size, round_limit)
}

fn mirrors_for(
  mirror_counts: [MirrorCount],
  difficulty: Difficulty,
  rolls: [Roll],
) -> List<Mirror> {
  total = mirror_counts.sum(count => Int(count))
  backward = lowest_rollers(rolls[..total], difficulty.backward_count(total))
  var mirrors = List<Mirror>(), parity: Int? = none
  for seat, count in mirror_counts {
    first = mirrors.size
    distances = distances_for(rolls[first..first + count], difficulty.reach, parity)
    parity = distances.sum() % 2
    for offset, steps in distances {
      start = cell_at(steps, rolls[first + offset].bearing)
      mirrors.push(Mirror { seat, start, is_backward: backward.has(first + offset) })
    }
  }

  mirrors
}

fn lowest_rollers(rolls: [Roll], count: Int) -> List<Int> {
  var indexes = List.filled_by(rolls.size, index => index)
  indexes.sort_by(index => rolls[index].mounting)
  indexes.truncate(count)
  indexes
}

// How far out each of one player's spots starts. Everyone has to nudge in every round, so a player
// who is an odd number of steps from home could never arrive together with one who is an even
// number away. So the total is made to match the earlier players' `parity`.
fn distances_for(rolls: [Roll], reach: Int, parity: Int?) -> List<Int> {
  var distances = rolls.map(roll => least_steps + Int(roll.steps) % (reach - least_steps + 1))
  if parity is some(wanted) and distances.sum() % 2 != wanted {
    distances[0] += if distances[0] < reach { 1 } else { -1 }
  }

  distances
}

// The cells that are `steps` from the center make a diamond, and `bearing` picks one of them.
fn cell_at(steps: Int, bearing: u16) -> Cell {
  require steps >= 1
  claim result.steps_out() == steps

  along = Int(bearing) / 4 % steps
  match bearing % 4 {
    0 => Cell { x: steps - along, y: along }
    1 => Cell { x: -along, y: steps - along }
    2 => Cell { x: along - steps, y: -along }
    else => Cell { x: along, y: along - steps }
  }
}
