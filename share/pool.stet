// What a crew has pooled. It's the same for every player, and so is all that's worked out from it.
import json { Json }
import ./guess { Guess, Tag }
import ./sky { Cell, Nudge }

// `nudges` are those that the seat has shared, by round. They always begin with the first round's.
pub data SharedNudges { is_on: Bool, nudges: List<Nudge> }

// A copy of a guess about one of the seat's mirrors.
pub data Pin { key mirror: Int, seat: Int, tag: Tag, is_backward: Bool }
pub Pin is Json

pub data Pool { seats: List<SharedNudges>, pins: List<Pin> }

pub fn Pool.pin_on(self, mirror: Int) -> Pin? { @pins.first_where(pin => pin.mirror == mirror) }

// Where a pin is drawn in the picture from after `round`, given its seat's shared nudges.
fn Pin.cell_after(self, round: Size, shared: [Nudge]) -> Cell? {
  spec tagged = @tag.after_round
  claim (result is not none) == (round == tagged or max(round, tagged) <= shared.size)
  claim if round == tagged { result == @tag.cell }

  if round == @tag.after_round { return @tag.cell }
  if round > shared.size { return none }
  Guess { mirror: @mirror, tag: @tag, is_backward: @is_backward }.cell_after(round, shared)
}

pub data DrawnPin { pin: Pin, cell: Cell }

// The pins that are in the picture from after `round`.
pub fn Pool.drawn(self, round: Size) -> List<DrawnPin> {
  @pins.filter_map(pin => DrawnPin {
    pin,
    cell: try pin.cell_after(round, @seats[pin.seat].nudges),
  })
}
