// The part of a game that its whole crew may see.
import ../share/setup { GameName, MirrorCount, max_players }

pub data Seat { player_id: Text?, mirror_count: MirrorCount = 2 }

pub data Game { name: GameName, host_id: Text, created: Moment, seats: List<Seat> }
  where 1 <= seats.size <= max_players

pub fn Game.seat_of(self, user_id: Str) -> Int? {
  @seats.find_where(seat => seat.player_id == user_id)
}

pub fn Game.player_ids(self) -> List<Text> { @seats.filter_map(seat => seat.player_id) }
