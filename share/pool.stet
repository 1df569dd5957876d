// What a crew has pooled. It's the same for every player.
import json { Json }
import ./guess { Tag }
import ./sky { Nudge }

// `nudges` are those that the seat has shared, by round. They always begin with the first round's.
pub data SharedNudges { is_on: Bool, nudges: List<Nudge> }

// A copy of a guess about one of the seat's mirrors.
pub data Pin { key mirror: Int, seat: Int, tag: Tag, is_backward: Bool }
pub Pin is Json

pub data Pool { seats: List<SharedNudges>, pins: List<Pin> }

pub fn Pool.pin_on(self, mirror: Int) -> Pin? { @pins.first_where(pin => pin.mirror == mirror) }
