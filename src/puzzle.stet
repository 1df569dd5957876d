// The game itself. A Puzzle's fields are private, so the rest of the server can learn only what
// `progress` tells a player, and can change it only by the methods here.
part puzzle_changes
part puzzle_pool
part puzzle_reveal
part puzzle_winning

import server/store
import ../share/guess { Guess }
import ../share/pool { Pin, Pool, SharedNudges }
import ../share/setup {
  Difficulty, MirrorCount, first_mirror, max_extra_rounds, rounds_per_addition,
}
import ../share/sky { Cell, Direction, Nudge, Picture, center, picture_of }

pub data Mirror { seat: Int, start: Cell, is_backward: Bool }

// Everyone's nudges in one round, by seat.
pub data Round { nudges: List<Nudge> }

pub type Outcome = under_way | aligned | out_of_rounds | called_off

pub type Refusal =
  | game_over
  | wrong_round
  | not_your_mirror
  | not_your_pin
  | no_more_rounds
  | already_added

// No spot's position is saved. Each follows from where it started and the rounds that were played.
pub type Puzzle {
  mirrors: List<Mirror>,
  round_limit: Size,  // the usual rounds and the extra ones
  rounds: List<Round> = [],
  choices: List<Nudge?>,  // for the round that's being played, by seat
  is_called_off: Bool = false,
  // when the latest picture appeared, unless that was before times were saved
  pictured: Moment? = none,
  sharing: List<Sharing> = [],  // by seat, or empty until a switch is worked
  pins: List<Pin> = [],
  extra_rounds: Size = 0,  // how many of `round_limit` the host has added
}
  claim @rounds.size <= @round_limit
  claim @extra_rounds <= 8
  claim every mirror in @mirrors { 0 <= mirror.seat < @choices.size }
  // Every nudge that's chosen or played is of that player's own mirror, and each round has one from
  // everyone.
  claim every seat, choice in @choices {
    if choice is some(nudge) { holds(@mirrors, seat, nudge.mirror) }
  }
  claim every round in @rounds {
    round.nudges.size == @choices.size
      and every seat, nudge in round.nudges { holds(@mirrors, seat, nudge.mirror) }
  }
  // A switch that's off never shares a round that's still to come.
  claim every switch in @sharing {
    if switch is :off(count) { count <= @rounds.size }
  }
  // A pin is from its mirror's holder, and a mirror has one at most.
  claim every pin in @pins { holds(@mirrors, pin.seat, pin.mirror) }
  // allow(slow-guard): a telescope has 18 mirrors at most.
  claim every i, pin in @pins {
    every j, other in @pins { i == j or pin.mirror != other.mirror }
  }

pub Puzzle is store.Row

// Whether this seat holds the mirror that has this number.
fn holds(mirrors: [Mirror], seat: Int, mirror: Int) -> Bool {
  claim result == (0 <= mirror < mirrors.size and mirrors[mirror].seat == seat)

  mirrors.get(mirror)?.seat == seat
}

pub fn Puzzle.new(
  take mirrors: List<Mirror>,
  seat_count: Size,
  round_limit: Size,
  now: Moment,
) -> Puzzle {
  require mirrors.all(mirror => 0 <= mirror.seat < seat_count)

  Puzzle { mirrors, round_limit, choices: List.filled_by(seat_count, _ => none), pictured: now }
}

// ## Where the spots are

// Where a mirror's spot was at the start, and after each round.
fn Puzzle.path(self, index: Int) -> List<Cell> {
  require 0 <= index < @mirrors.size
  spec mounted = @mirrors[index]
  claim result.size == @rounds.size + 1 and result[0] == mounted.start
  claim every n, round in @rounds { result[n + 1] == after(round, index, mounted, result[n]) }
  claim result[@rounds.size].x == x_after(@rounds, index, mounted)
    and result[@rounds.size].y == y_after(@rounds, index, mounted)

  mirror = @mirrors[index]
  var cell = mirror.start, path: List<Cell> = [mirror.start]
  for done, round in @rounds {
    invariant path.size == done + 1 and path[0] == mirror.start and path[done] == cell
    invariant every n in 0..done { path[n + 1] == after(@rounds[n], index, mirror, path[n]) }
    invariant cell.x == x_after(@rounds[..done], index, mirror)
      and cell.y == y_after(@rounds[..done], index, mirror)

    nudge = round.nudges[mirror.seat]
    if nudge.mirror == index { cell = cell.nudged(nudge.direction, mirror.is_backward) }
    path.push(cell)
  }

  path
}

// A spot moves only if its holder nudged its mirror, and always as that mirror is mounted.
spec fn after(round: Round, index: Int, mirror: Mirror, cell: Cell) -> Cell {
  if round.nudges.get(mirror.seat) is some(nudge) and nudge.mirror == index {
    cell.nudged(nudge.direction, mirror.is_backward)
  } else {
    cell
  }
}

fn Puzzle.cells_after(self, round_count: Int) -> List<Cell> {
  require 0 <= round_count <= @rounds.size
  claim result.size == @mirrors.size
  claim every index, cell in result { cell == @path(index)[round_count] }

  List.filled_by(@mirrors.size, index => @path(index)[round_count])
}

// The first picture, and the one after each round.
fn Puzzle.pictures(self) -> List<Picture> {
  claim result.size == @rounds.size + 1
  claim every n, picture in result { picture == picture_of(@cells_after(n)) }

  List.filled_by(@rounds.size + 1, round_count => picture_of(@cells_after(round_count)))
}

pub fn Puzzle.outcome(self) -> Outcome {
  spec is_gathered = every index in 0..@mirrors.size {
    @path(index)[@rounds.size] == Cell { x: 0, y: 0 }
  }

  claim (result is :aligned) == is_gathered
  claim (result is :aligned)
    == every index in 0..@mirrors.size { spot_steps(@mirrors, @rounds, index) == 0 }
  claim (result is :out_of_rounds) == (not is_gathered and @rounds.size == @round_limit)
  claim (result is :called_off)
    == (not is_gathered and @rounds.size < @round_limit and @is_called_off)

  if @cells_after(@rounds.size).all(cell => cell == center) { return :aligned }
  if @rounds.size >= @round_limit { return :out_of_rounds }
  if @is_called_off { :called_off } else { :under_way }
}

// ## Playing

// The round that's being chosen for. They're numbered from 1.
pub fn Puzzle.next_round(self) -> Int { @rounds.size + 1 }

// How many rounds have been played after the usual last one.
fn Puzzle.extra_rounds_played(self) -> Int { max(0, @rounds.size - (@round_limit - @extra_rounds)) }

pub fn Puzzle.latest_picture_time(self) -> Moment? { @pictured }

fn Puzzle.check_under_way(self) {
  if @outcome() is not :under_way { fail Refusal.game_over }
}

// A player names the round that they're looking at, so that a choice from an out-of-date screen
// isn't played in a later round.
fn Puzzle.check_choosing_for(self, round: Int) {
  @check_under_way()
  if round != @next_round() { fail Refusal.wrong_round }
}

// Makes or changes a player's choice. The last one to come in plays the round.
pub fn Puzzle.choose(edit self, seat: Int, round: Int, nudge: Nudge, now: Moment) {
  spec was = old self
  spec is_last = every other, choice in was.choices { other == seat or choice is not none }
  claim succeeds
    == (was.outcome() is :under_way
      and round == was.rounds.size + 1
      and holds(was.mirrors, seat, nudge.mirror))
  claim if fails { identical(self, was) }
  claim @mirrors == was.mirrors
    and @round_limit == was.round_limit
    and @extra_rounds == was.extra_rounds
    and @is_called_off == was.is_called_off
    and @sharing == was.sharing
    and @pins == was.pins
  claim @pictured == if succeeds and is_last { some(now) } else { was.pictured }
  claim if succeeds and not is_last {
    @rounds == was.rounds
      and every other, choice in @choices { choice == with_choice(was, seat, nudge, other) }
  }

  claim if succeeds and is_last {
    @rounds.size == round
      and @rounds[..round - 1] == was.rounds
      and (every other, played in @rounds[round - 1].nudges {
        with_choice(was, seat, nudge, other) == played
      })
      and every choice in @choices { choice is none }
  }

  @check_choosing_for(round)
  if not holds(@mirrors, seat, nudge.mirror) { fail Refusal.not_your_mirror }
  @choices[seat] = nudge
  if @choices.any(choice => choice is none) { return }

  @rounds.push(Round { nudges: @choices.map(choice => choice else panic("everyone has chosen")) })
  @choices.fill(none)
  @pictured = now
}

spec fn with_choice(puzzle: Puzzle, seat: Int, nudge: Nudge, asked: Int) -> Nudge? {
  if asked == seat { nudge } else { puzzle.choices[asked] }
}

pub fn Puzzle.take_back(edit self, seat: Int, round: Int) {
  require 0 <= seat < @choices.size
  spec was = old self
  claim succeeds == (was.outcome() is :under_way and round == was.rounds.size + 1)
  claim if fails { identical(self, was) }
  claim identical(self, Puzzle { ..old self, choices: @choices })
  claim every other, choice in old @choices {
    @choices.get(other) == some(if other == seat and succeeds { none } else { choice })
  }

  @check_choosing_for(round)
  @choices[seat] = none
}

pub fn Puzzle.call_off(edit self) {
  spec was = old self
  claim succeeds == (was.outcome() is :under_way)
  claim if fails { identical(self, was) }
  claim if succeeds and @outcome() returns outcome { outcome is :called_off }
  claim identical(self, Puzzle { ..was, is_called_off: @is_called_off })

  @check_under_way()
  @is_called_off = true
}

// The host names the number of rounds on their screen, so that pressing twice doesn't add twice.
pub fn Puzzle.add_rounds(edit self, shown_limit: Int) {
  spec was = old self
  claim succeeds
    == (was.outcome() is :under_way
      and was.extra_rounds + 4 <= 8
      and shown_limit == was.round_limit)
  claim if fails { identical(self, was) } else { @has_just_added_rounds(was) }

  // A press never ends a game, and never reopens one whose crew has seen the answer.
  claim if @outcome() returns outcome { outcome == was.outcome() }

  @check_under_way()
  if @extra_rounds + rounds_per_addition > max_extra_rounds { fail Refusal.no_more_rounds }
  if shown_limit != @round_limit { fail Refusal.already_added }
  @round_limit += rounds_per_addition
  @extra_rounds += rounds_per_addition
}

// Whether all that's new is 4 more rounds, which count as extra.
pub spec fn Puzzle.has_just_added_rounds(self, earlier: Puzzle) -> Bool {
  identical(self, Puzzle { ..earlier, round_limit: @round_limit, extra_rounds: @extra_rounds })
    and @round_limit == earlier.round_limit + 4
    and @extra_rounds == earlier.extra_rounds + 4
}

// ## What a player is told

pub data Progress {
  outcome: Outcome,
  round_limit: Int,   // the usual rounds and the extra ones
  extra_rounds: Int,  // how many of those were added
  extra_rounds_played: Int,
  pictures: List<Picture>,
  has_chosen: List<Bool>,  // by seat
  my_nudges: List<Nudge>,  // by round
  my_choice: Nudge?,
  pool: Pool,
  answer: Reveal?,
}

pub fn Puzzle.progress(self, seat: Int) -> Progress {
  require 0 <= seat < @choices.size
  claim (result.answer is none) == (@outcome() is :under_way)
  claim if result.answer is some(shown) { shown == @answer() }
  claim result.pictures == @pictures() and result.outcome == @outcome()
  claim result.pool == @pool()
  claim result.round_limit == @round_limit and result.extra_rounds == @extra_rounds
  claim result.extra_rounds_played == @extra_rounds_played()
  claim result.my_choice == @choices[seat]
  claim result.has_chosen.size == @choices.size
    and every other, choice in @choices { result.has_chosen[other] == (choice is not none) }
  claim result.my_nudges.size == @rounds.size
    and every n, round in @rounds { result.my_nudges[n] == round.nudges[seat] }

  outcome = @outcome()
  Progress {
    outcome,
    round_limit: @round_limit,
    extra_rounds: @extra_rounds,
    extra_rounds_played: @extra_rounds_played(),
    pictures: @pictures(),
    has_chosen: @choices.map(choice => choice is not none),
    my_nudges: @rounds.map(round => round.nudges[seat]),
    my_choice: @choices[seat],
    pool: @pool(),
    answer: if outcome is :under_way { none } else { @answer() },
  }
}

// Two games in play look the same to a player if they have the same pictures, the latest appeared
// at the same time, the same people have chosen, that player's own nudges are the same, and so is
// what has been pooled. They may differ in which spot is whose, which mirrors are backward, what
// another seat has chosen, and every nudge that it hasn't shared.
pub spec fn look_alike(one: Puzzle, other: Puzzle, seat: Int) -> Bool {
  opaque
  one.outcome() is :under_way
    and other.outcome() is :under_way
    and one.pictures() == other.pictures()
    and one.pictured == other.pictured
    and one.round_limit == other.round_limit
    and one.extra_rounds == other.extra_rounds
    and 0 <= seat < one.choices.size
    and one.choices.size == other.choices.size
    and (every i, choice in one.choices { (choice is none) == (other.choices[i] is none) })
    and one.choices[seat] == other.choices[seat]
    and one.rounds.size == other.rounds.size
    and one.sharing == other.sharing
    and one.pins == other.pins
    and every n, round in one.rounds {
      every holder, nudge in round.nudges {
        if holder == seat or n < one.rounds_shared(holder) {
          nudge == other.rounds[n].nudges[holder]
        }
      }
    }
}

// Who holds which mirror is public, and a refused nudge shows it.
pub spec fn have_same_holders(one: Puzzle, other: Puzzle) -> Bool {
  one.mirrors.size == other.mirrors.size
    and every index, mirror in one.mirrors { mirror.seat == other.mirrors[index].seat }
}

// So nothing else about a deal or a choice is given away. privacy.stet carries this to the replies.
pub proof fn keeps_secrets(one: Puzzle, other: Puzzle, seat: Int) {
  about look_alike(one, other, seat)

  require look_alike(one, other, seat)

  claim one.pictured == other.pictured
  claim if one.progress(seat) returns first and other.progress(seat) returns second {
    first == second
  }

  claim if one.standing(seat) returns first and other.standing(seat) returns second {
    first == second
  }
}

// Enough for a list of games.
pub data Standing {
  outcome: Outcome,
  rounds_played: Int,
  extra_rounds_played: Int,
  round_limit: Int,  // the usual rounds and the extra ones
  has_chosen: Bool,
}

pub fn Puzzle.standing(self, seat: Int) -> Standing {
  require 0 <= seat < @choices.size
  claim result.outcome == @outcome() and result.rounds_played == @rounds.size
  claim result.extra_rounds_played == @extra_rounds_played()
  claim result.round_limit == @round_limit and result.has_chosen == (@choices[seat] is not none)

  Standing {
    outcome: @outcome(),
    rounds_played: @rounds.size,
    extra_rounds_played: @extra_rounds_played(),
    round_limit: @round_limit,
    has_chosen: @choices[seat] is not none,
  }
}
