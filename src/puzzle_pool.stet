// What the players choose to show each other while a game is on.
part of puzzle

// A seat's switch. Turning it on shares every round so far, so what's shared never has a gap.
pub type Sharing = on | off(rounds_shared: Size)

fn Puzzle.sharing_of(self, seat: Int) -> Sharing { @sharing.get(seat) else :off(0) }

fn Puzzle.rounds_shared(self, seat: Int) -> Size {
  match @sharing_of(seat) {
    :on => @rounds.size
    :off(count) => count
  }
}

pub fn Puzzle.set_sharing(edit self, seat: Int, is_on: Bool) {
  require 0 <= seat < @choices.size
  spec was = old self
  claim succeeds == (was.outcome() is :under_way)
  claim if fails { identical(self, was) }
  claim identical(self, Puzzle { ..was, sharing: @sharing })
  claim every other in 0..@choices.size {
    other == seat or @sharing_of(other) == was.sharing_of(other)
  }

  claim if succeeds {
    (@sharing_of(seat) is :on) == is_on
      and @rounds_shared(seat) == if is_on { @rounds.size } else { was.rounds_shared(seat) }
  }

  @check_under_way()
  switch: Sharing = if is_on { :on } else { :off(@rounds_shared(seat)) }
  @sharing = List.filled_by(@choices.size, other => {
    if other == seat { switch } else { @sharing_of(other) }
  })
}

// Makes or replaces a pin. Whether it's right or clashes has no say in whether it's accepted.
pub fn Puzzle.pin(edit self, pin: Pin) {
  spec was = old self
  claim succeeds == (was.outcome() is :under_way and holds(was.mirrors, pin.seat, pin.mirror))
  claim if fails { identical(self, was) }
  claim identical(self, Puzzle { ..was, pins: @pins })
  claim if succeeds { @has_just_pinned(was, pin) }
  claim every other in was.pins { other.seat == pin.seat or @pins.has(other) }

  @unpin(pin.seat, pin.mirror)
  @pins.push(pin)
}

// Whether all that's new is this pin, in place of any that its mirror had.
pub spec fn Puzzle.has_just_pinned(self, earlier: Puzzle, pin: Pin) -> Bool {
  identical(self, Puzzle { ..earlier, pins: @pins })
    and @pins.has(pin)
    and (every other in @pins { other == pin or earlier.pins.has(other) })
    and every other in earlier.pins { other.mirror == pin.mirror or @pins.has(other) }
}

pub fn Puzzle.unpin(edit self, seat: Int, mirror: Int) {
  spec was = old self
  claim succeeds == (was.outcome() is :under_way and holds(was.mirrors, seat, mirror))
  claim if fails { identical(self, was) }
  claim identical(self, Puzzle { ..was, pins: @pins })
  claim if succeeds { @pins == was.pins.filter(other => other.mirror != mirror) }
  claim every other in was.pins { other.seat == seat or @pins.has(other) }
  claim every other in @pins { was.pins.has(other) }

  @check_under_way()
  if not holds(@mirrors, seat, mirror) { fail Refusal.not_your_pin }
  @pins.retain(other => other.mirror != mirror)
}

fn Puzzle.pool(self) -> Pool {
  // Each seat shows just the rounds that it has shared, and what it really played in them.
  claim result.seats.size == @choices.size and result.pins == @pins
  claim every seat, shared in result.seats {
    shared.is_on == (@sharing_of(seat) is :on)
      and shared.nudges.size == @rounds_shared(seat)
      and every n, nudge in shared.nudges { n < @rounds.size and nudge == @rounds[n].nudges[seat] }
  }

  seats = List.filled_by(@choices.size, seat => SharedNudges {
    is_on: @sharing_of(seat) is :on,
    nudges: @rounds[..@rounds_shared(seat)].map(round => round.nudges[seat]),
  })

  Pool { seats, pins: @pins }
}

pub spec fn Puzzle.is_same_but_for_pool(self, earlier: Puzzle) -> Bool {
  identical(self, Puzzle { ..earlier, sharing: @sharing, pins: @pins })
}

// The harm that the store's rules have to prevent. Whatever `own_seat`'s player saves, the crew is
// shown no more from another seat that wasn't sharing, or from a switch that stays off, and it
// loses nothing that it had been shown.
pub proof fn shows_only_what_was_shared(
  earlier: Puzzle,
  later: Puzzle,
  own_seat: Int,
  is_open: [Bool],
  seat: Int,
) {
  require later.keeps_rounds_of(earlier) and later.shares_by_choice(earlier, own_seat, is_open)
  require 0 <= seat < earlier.choices.size and later.choices.size == earlier.choices.size
  claim if earlier.pool() returns before and later.pool() returns after {
    before.seats[seat].nudges.size <= after.seats[seat].nudges.size
      and every n, nudge in before.seats[seat].nudges { after.seats[seat].nudges[n] == nudge }
  }

  claim if earlier.pool() returns before and later.pool() returns after {
    before.seats[seat].is_on
      or (seat == own_seat and after.seats[seat].is_on)
      or (not after.seats[seat].is_on and after.seats[seat].nudges == before.seats[seat].nudges)
  }
}
