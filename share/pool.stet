// What a crew has pooled. It's the same for every player.
import ./sky { Nudge }

// `nudges` are those that the seat has shared, by round. They always begin with the first round's.
pub data SharedNudges { is_on: Bool, nudges: List<Nudge> }

pub data Pool { seats: List<SharedNudges> }
