// What a crew has pooled. It's the same for every player, and so is all that's worked out from it.
import json { Json }
import ./guess { Guess, Tag }
import ./sky { Cell, Nudge, Picture, picture_of }

// `nudges` are those that the seat has shared, by round. They always begin with the first round's.
pub data SharedNudges { is_on: Bool, nudges: List<Nudge> }

// A copy of a guess about one of the seat's mirrors.
pub data Pin { key mirror: Int, seat: Int, tag: Tag, is_backward: Bool }
pub Pin is Json

pub data Pool { seats: List<SharedNudges>, pins: List<Pin> }

pub fn Pool.pin_on(self, mirror: Int) -> Pin? { @pins.first_where(pin => pin.mirror == mirror) }

// Where a pin is drawn in the picture from after `round`, given its seat's shared nudges.
fn Pin.cell_after(self, round: Size, shared: [Nudge]) -> Cell? {
  spec tagged = @tag.after_round
  claim (result is not none) == (round == tagged or max(round, tagged) <= shared.size)
  claim if round == tagged { result == @tag.cell }

  if round == @tag.after_round { return @tag.cell }
  if round > shared.size { return none }
  Guess { mirror: @mirror, tag: @tag, is_backward: @is_backward }.cell_after(round, shared)
}

pub data DrawnPin { pin: Pin, cell: Cell }

// The pins that are in the picture from after `round`.
pub fn Pool.drawn(self, round: Size) -> List<DrawnPin> {
  @pins.filter_map(pin => DrawnPin {
    pin,
    cell: try pin.cell_after(round, @seats[pin.seat].nudges),
  })
}

// A cell that has more pins than spots.
pub data Clash { key cell: Cell, mirrors: List<Int>, spot_count: Int }

fn clashes_in(picture: Picture, drawn: [DrawnPin]) -> List<Clash> {
  spec pinned = drawn.map(it => it.cell)
  claim every clash in result {
    clash.spot_count == picture.count_at(clash.cell)
      and clash.spot_count < pinned.count(cell => cell == clash.cell)
      and is_permutation(
        clash.mirrors,
        drawn.filter(it => it.cell == clash.cell).map(it => it.pin.mirror),
      )
  }

  claim every cell in pinned {
    pinned.count(other => other == cell) <= picture.count_at(cell)
      or any clash in result { clash.cell == cell }
  }

  // Counting the pins in each cell is just what a picture does with spots.
  heaps = picture_of(drawn.map(it => it.cell)).spots
  heaps.filter(heap => heap.count > picture.count_at(heap.cell)).map(heap => Clash {
    cell: heap.cell,
    mirrors: drawn.filter(it => it.cell == heap.cell).map(it => it.pin.mirror).sorted(),
    spot_count: picture.count_at(heap.cell),
  })
}

// The earliest picture that has a clash, by its round, and all of its clashes.
pub fn Pool.first_clashes(self, pictures: [Picture]) -> (Int, List<Clash>)? {
  claim every round in 0..(result?.0 else pictures.size) {
    clashes_in(pictures[round], @drawn(round)).is_empty()
  }

  claim if result is some((round, clashes)) {
    not clashes.is_empty() and clashes == clashes_in(pictures[round], @drawn(round))
  }

  for round, picture in pictures {
    clashes = clashes_in(picture, @drawn(round))
    if not clashes.is_empty() { return (round, clashes) }
  }

  none
}
