// How a saved game may change. `State.rules` asks these about every change. Apart from
// `has_player`, they share no code with the methods that make the changes, so that one slip can't
// be in both.
part of game

// Whether nothing differs but this person's coming or going.
pub fn Game.is_same_but_for(self, earlier: Game, user_id: Str) -> Bool {
  self == Game { ..earlier, seats: @seats }
    and @seats_of_others(user_id) == earlier.seats_of_others(user_id)
    and if @has_started {
      @keeps_places_of(earlier, user_id)
    } else {
      @keeps_shares_of(earlier, user_id)
    }
}

// A seat's place in the list says which mirrors it holds, and who has had it says who may take it.
fn Game.keeps_places_of(self, earlier: Game, user_id: Str) -> Bool {
  every index, was in earlier.seats {
    @seats.get(index) is some(seat) and (seat == was or seat.is_taken_or_left(was, user_id))
  }
}

fn Seat.is_taken_or_left(self, earlier: Seat, user_id: Str) -> Bool {
  (earlier.player_id is none or earlier.player_id == user_id)
    and @has_had(user_id)
    and @former_ids.all(id => id == user_id or earlier.former_ids.has(id))
}

// Only the host divides the mirrors, so a newcomer gets the usual number, or else an open seat's.
fn Game.keeps_shares_of(self, earlier: Game, user_id: Str) -> Bool {
  @seats.all(seat => {
    earlier.seats.has(seat)
      or (seat.player_id == user_id
        and not earlier.has_player(user_id)
        and (seat == Seat { player_id: user_id }
          or earlier.seats.has(Seat { ..seat, player_id: none })))
  })
}

fn Game.seats_of_others(self, user_id: Str) -> List<Seat> {
  @seats.filter(seat => seat.player_id is some(id) and id != user_id)
}

// Players come and go, and the host, the code and a rematch's invitations may change.
pub fn Game.has_same_settings(self, earlier: Game) -> Bool {
  self == Game {
    ..earlier,
    seats: @seats,
    code: @code,
    rematch: @rematch,
    host_id: @host_id,
    host_changed: @host_changed,
  }
    and @seats.size == earlier.seats.size
    and every index, seat in earlier.seats { @seats[index].mirror_count == seat.mirror_count }
}

// Whether this person has the seat now, or has left it.
fn Seat.has_had(self, user_id: Str) -> Bool { @player_id == user_id or @former_ids.has(user_id) }

pub fn Game.remembers_players_of(self, earlier: Game) -> Bool {
  every index, was in earlier.seats {
    @seats.get(index) is some(seat)
      and (was.player_id is not some(id) or seat.has_had(id))
      and was.former_ids.all(former_id => seat.has_had(former_id))
  }
}

pub fn Game.has_one_seat_each(self) -> Bool {
  every index, seat in @seats {
    every other_index, other in @seats { index == other_index or seat.shares_nobody_with(other) }
  }
}

fn Seat.shares_nobody_with(self, other: Seat) -> Bool {
  (@player_id is not some(id) or not other.has_had(id))
    and @former_ids.all(former_id => not other.has_had(former_id))
}

// Those two rules together stop anyone, even the host, from trading places in a game that has
// started, or from leaving one seat and coming back to another.
pub proof fn nobody_changes_seats(earlier: Game, later: Game, user_id: Text, from: Int, to: Int) {
  require later.remembers_players_of(earlier) and later.has_one_seat_each()
  require 0 <= from < earlier.seats.size and earlier.seats[from].has_had(user_id)
  require 0 <= to < later.seats.size and later.seats[to].player_id == user_id
  claim to == from
}
