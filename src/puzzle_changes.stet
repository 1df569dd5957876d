// How a saved puzzle may change. `State.rules` asks these about every change. They don't share any
// code with the methods that make the changes, so that one slip can't be in both.
part of puzzle

pub fn Puzzle.has_same_deal(self, earlier: Puzzle) -> Bool {
  @mirrors == earlier.mirrors
    and @round_limit - @extra_rounds == earlier.round_limit - earlier.extra_rounds
}

// Whether the extra rounds are as they were, or else the host has added to them.
pub fn Puzzle.keeps_extra_rounds_of(self, earlier: Puzzle, is_host: Bool) -> Bool {
  @extra_rounds == earlier.extra_rounds or (is_host and @extra_rounds > earlier.extra_rounds)
}

pub fn Puzzle.keeps_rounds_of(self, earlier: Puzzle) -> Bool {
  @rounds.size >= earlier.rounds.size and @rounds[..earlier.rounds.size] == earlier.rounds
}

// Whether every other player's choice is just as they left it. If a round has been played, each of
// them had chosen, and that's the nudge that it used.
pub fn Puzzle.respects_others(self, earlier: Puzzle, seat: Int) -> Bool {
  if @choices.size != earlier.choices.size { return false }
  if @rounds.size == earlier.rounds.size {
    return every other, choice in @choices { other == seat or choice == earlier.choices[other] }
  }

  @rounds.size == earlier.rounds.size + 1
    and @choices.all(choice => choice is none)
    and every other, played in @rounds[earlier.rounds.size].nudges {
      other == seat or earlier.choices[other] == played
    }
}

pub fn Puzzle.is_unplayed(self) -> Bool {
  @rounds.is_empty()
    and @choices.all(choice => choice is none)
    and not @is_called_off
    and @sharing.is_empty()
    and @pins.is_empty()
    and @extra_rounds == 0
}

// Whether each seat holds this many mirrors, and they're the ones that the crew is shown.
pub fn Puzzle.has_seats_for(self, mirror_counts: [MirrorCount]) -> Bool {
  @choices.size == mirror_counts.size
    and (every seat, count in mirror_counts {
      @mirrors.count(mirror => mirror.seat == seat) == count
    })
    and every index, mirror in @mirrors { is_held_as_shown(mirror_counts, index, mirror.seat) }
}

pub fn is_held_as_shown(mirror_counts: [MirrorCount], mirror: Int, seat: Int) -> Bool {
  count = mirror_counts.get(seat) else return false
  first = first_mirror(mirror_counts, seat)
  first <= mirror < first + count
}

// The crew is told these numbers from the game's settings, and not from the deal.
pub fn Puzzle.is_as_promised(self, mirror_counts: [MirrorCount], difficulty: Difficulty) -> Bool {
  @round_limit == difficulty.usual_rounds(mirror_counts)
    and @mirrors.count(mirror => mirror.is_backward) == difficulty.backward_count(@mirrors.size)
    and @mirrors.all(mirror => 2 <= mirror.start.steps_out() <= difficulty.reach)
}

pub fn Puzzle.was_called_off_since(self, earlier: Puzzle) -> Bool {
  @is_called_off and not earlier.is_called_off
}

// Whether a picture that's new since `earlier` is timed `now`, and an old one keeps its time.
pub fn Puzzle.is_timed_truly(self, earlier: Puzzle?, now: Moment) -> Bool {
  if earlier is some(was) and was.rounds.size == @rounds.size { return @pictured == was.pictured }
  @pictured == now
}

pub fn Puzzle.has_choice_from(self, seat: Int) -> Bool { @choices.get(seat) is some(some(_)) }

pub fn Puzzle.is_sharing(self, seat: Int) -> Bool { @sharing.get(seat) is some(:on) }

// Whether only `own_seat`'s switch has gone on, and only it or an open seat's has gone off. One
// that goes off has shared just the rounds that were played while it was on, or before.
pub fn Puzzle.shares_by_choice(self, earlier: Puzzle, own_seat: Int, is_open: [Bool]) -> Bool {
  claim if @sharing == earlier.sharing { result }

  every seat in 0..@choices.size {
    match (earlier.sharing.get(seat) else :off(0), @sharing.get(seat) else :off(0)) {
      (:on, :on) => true
      (:off(_), :on) => seat == own_seat
      (:on, :off(count)) =>
        count == earlier.rounds.size and (seat == own_seat or is_open.get(seat) == true)
      (:off(before), :off(count)) => count == before
    }
  }
}

// Whether only this seat's pins have come or gone, and each new one is a copy of one of `guesses`.
pub fn Puzzle.pins_by_choice(self, earlier: Puzzle, seat: Int, guesses: [Guess]) -> Bool {
  claim if @pins == earlier.pins { result }

  earlier.pins.all(pin => pin.seat == seat or @pins.has(pin)) and @pins.all(pin => {
    copied = Guess { mirror: pin.mirror, tag: pin.tag, is_backward: pin.is_backward }
    earlier.pins.has(pin) or (pin.seat == seat and guesses.has(copied))
  })
}

// So a change that keeps the deal and the past rounds can't alter a picture that was taken earlier.
pub proof fn earlier_pictures_stay(earlier: Puzzle, later: Puzzle, n: Int) {
  require later.has_same_deal(earlier) and later.keeps_rounds_of(earlier)
  require 0 <= n <= earlier.rounds.size
  claim if earlier.pictures() returns first and later.pictures() returns second {
    second[n] == first[n]
  }

  prove every index in 0..earlier.mirrors.size {
    if earlier.path(index) returns first and later.path(index) returns second {
      second[n] == first[n]
    }
  } by {
    earlier_cell_stays(earlier, later, index, n)
  }

  prove if earlier.cells_after(n) returns first and later.cells_after(n) returns second {
    first == second
  }
}

proof fn earlier_cell_stays(earlier: Puzzle, later: Puzzle, index: Int, n: Int) {
  require later.has_same_deal(earlier) and later.keeps_rounds_of(earlier)
  require 0 <= index < earlier.mirrors.size and 0 <= n <= earlier.rounds.size
  claim if earlier.path(index) returns first and later.path(index) returns second {
    second[n] == first[n]
  }

  if n > 0 { earlier_cell_stays(earlier, later, index, n - 1) }
}
