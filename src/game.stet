// The part of a game that its whole crew may see.
part game_changes

import ../share/setup { Difficulty, GameName, MirrorCount, first_mirror, max_players }
import ./puzzle { is_held_as_shown }

// Once a game has started its seats stay, and one that's left is open for a substitute.
pub data Seat { player_id: Text?, mirror_count: MirrorCount = 2, former_ids: List<Text> = [] }

// The crew of the earlier game may join a rematch without its code.
pub data Rematch { earlier_id: Text, invited_ids: List<Text> }

pub data Game {
  name: GameName,
  code: Text,
  host_id: Text,
  created: Moment,
  seats: List<Seat>,
  difficulty: Difficulty = :gentle,
  has_started: Bool = false,
  rematch: Rematch? = none,
  host_changed: Moment? = none,  // none while it has its first host
} where 1 <= seats.size <= max_players

pub fn Game.seat_of(self, user_id: Str) -> Int? {
  // The store's rules and the code that they judge both call this, so it has a claim of its own.
  claim match result {
    some(index) => 0 <= index < @seats.size and @seats[index].player_id == user_id
    none => every seat in @seats { seat.player_id != user_id }
  }

  @seats.find_where(seat => seat.player_id == user_id)
}

pub fn Game.player_ids(self) -> List<Text> { @seats.filter_map(seat => seat.player_id) }

pub fn Game.has_player(self, user_id: Str) -> Bool { @seat_of(user_id) is not none }

pub fn Game.mirror_counts(self) -> List<MirrorCount> { @seats.map(seat => seat.mirror_count) }

pub fn Game.mirrors_of(self, seat: Int) -> List<Int> {
  require 0 <= seat < @seats.size
  claim every mirror: Int {
    result.has(mirror) == is_held_as_shown(@mirror_counts(), mirror, seat)
  }

  first = first_mirror(@mirror_counts(), seat)
  List.filled_by(@seats[seat].mirror_count, offset => first + offset)
}

// Returns why this person can't have a seat, or none if they can or already do.
pub fn Game.refusal_to_seat(self, user_id: Str) -> Text? {
  if @has_player(user_id) or @open_seat_for(user_id) is not none { return none }
  if @former_seat_of(user_id) is not none { return "Someone else has your seat now." }
  if @has_started {
    return "This game has already started, and every seat is taken."
  }

  if @seats.size < max_players { return none }
  "This game is full. It has room for {max_players} players."
}

// Someone who has had a seat can't take another, where they'd learn a second player's nudges.
fn Game.open_seat_for(self, user_id: Str) -> Int? {
  own = @former_seat_of(user_id) else return @seats.find_where(seat => seat.player_id is none)
  if @seats[own].player_id is none { own } else { none }
}

fn Game.former_seat_of(self, user_id: Str) -> Int? {
  @seats.find_where(seat => seat.former_ids.has(user_id))
}

pub fn Game.add_player(edit self, user_id: Str) {
  require @refusal_to_seat(user_id) is none
  claim @has_player(user_id) and @is_same_but_for(old self, user_id)
  claim if (old self).has_one_seat_each() { @has_one_seat_each() }

  if @has_player(user_id) { return }
  if @open_seat_for(user_id) is some(seat) {
    @seats[seat].player_id = user_id
  } else {
    @seats.push(Seat { player_id: user_id })
  }
}

pub fn Game.remove_player(edit self, user_id: Str) {
  claim @is_same_but_for(old self, user_id)
  claim if (old self).has_one_seat_each() { @has_one_seat_each() and not @has_player(user_id) }
  claim if @has_started { @mirror_counts() == (old self).mirror_counts() }

  // The seat is left open, and remembers who had it.
  claim if @has_started { @remembers_players_of(old self) }
  claim if @has_started and (old self).seat_of(user_id) is some(left) {
    @seats.map(seat => seat.player_id is none).get(left) == true
  }

  index = @seat_of(user_id) else return
  if not @has_started {
    _ = @seats.remove(index)
    return
  }

  edit seat = @seats[index]
  seat.player_id = none
  if not seat.former_ids.has(user_id) { seat.former_ids.push(user_id) }
}

pub const takeover_wait = 10m

// Whether the host can be replaced. A picture with no time was taken before times were saved.
pub fn Game.has_waited(self, pictured: Moment?, now: Moment) -> Bool {
  [pictured, @host_changed].all(time => time is not some(began) or now - began >= takeover_wait)
}

pub fn Game.make_host(edit self, user_id: Str, now: Moment) {
  @host_id = user_id
  @host_changed = now
}

pub fn Game.invites(self, user_id: Str) -> Bool {
  @has_player(user_id) or @rematch?.invited_ids.has(user_id) == true
}

// Removes a player, and closes the ways by which they could walk back in.
pub fn Game.turn_out(edit self, user_id: Str, new_code: Str) {
  @remove_player(user_id)
  @code = new_code
  if edit @rematch is some(rematch) { rematch.invited_ids.retain(id => id != user_id) }
}

// Closes every way in to those who have no seat.
pub fn Game.change_code(edit self, new_code: Str) {
  @code = new_code
  seated_ids = @player_ids()
  if edit @rematch is some(rematch) { rematch.invited_ids.retain(id => seated_ids.has(id)) }
}

// How far a game had got when something was written.
pub type Stage = before | round(Int) | after

pub fn Stage.title(self) -> Text {
  match self {
    :before => "Before the game"
    :round(number) => "Round {number}"
    :after => "After the game"
  }
}
