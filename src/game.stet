// The part of a game that its whole crew may see.
import ../share/setup { Difficulty, GameName, MirrorCount, max_players }

pub data Seat { player_id: Text?, mirror_count: MirrorCount = 2 }

pub data Game {
  name: GameName,
  code: Text,
  host_id: Text,
  created: Moment,
  seats: List<Seat>,
  difficulty: Difficulty = :gentle,
  has_started: Bool = false,
} where 1 <= seats.size <= max_players

pub fn Game.seat_of(self, user_id: Str) -> Int? {
  @seats.find_where(seat => seat.player_id == user_id)
}

pub fn Game.player_ids(self) -> List<Text> { @seats.filter_map(seat => seat.player_id) }

pub fn Game.has_player(self, user_id: Str) -> Bool { @seat_of(user_id) is not none }

pub fn Game.mirror_counts(self) -> List<MirrorCount> { @seats.map(seat => seat.mirror_count) }

// The mirrors are numbered from 0, starting with the first seat's.
pub fn Game.mirrors_of(self, seat: Int) -> List<Int> {
  first = @seats[..seat].sum(earlier => Int(earlier.mirror_count))
  List.filled_by(@seats[seat].mirror_count, offset => first + offset)
}

// Returns why this person can't have a seat, or none if they can or already do.
pub fn Game.refusal_to_seat(self, user_id: Str) -> Text? {
  if @has_player(user_id) { return none }
  if @has_started { return "This game has already started." }
  if @seats.size < max_players { return none }
  "This game is full. It has room for {max_players} players."
}

pub fn Game.add_player(edit self, user_id: Str) {
  if not @has_player(user_id) { @seats.push(Seat { player_id: user_id }) }
}

pub fn Game.remove_player(edit self, user_id: Str) {
  @seats.retain(seat => seat.player_id != user_id)
}

// Whether nothing differs but this person's coming or going.
pub fn Game.is_same_but_for(self, earlier: Game, user_id: Str) -> Bool {
  self == Game { ..earlier, seats: @seats }
    and @seats_of_others(user_id) == earlier.seats_of_others(user_id)
}

fn Game.seats_of_others(self, user_id: Str) -> List<Seat> {
  @seats.filter(seat => seat.player_id is some(id) and id != user_id)
}

// How far a game had got when something was written.
pub type Stage = before | round(Int) | after

pub fn Stage.title(self) -> Text {
  match self {
    :before => "Before the game"
    :round(number) => "Round {number}"
    :after => "After the game"
  }
}
