// Who may see and do what. Queries and mutations get their rows from these functions, and don't
// test the user themselves.
import calls
import server/backend { User }
import server/private_rows
import ./codes
import ./game { Game, Stage, takeover_wait }
import ./puzzle { Puzzle }
import ./state { Message, Notebook, State }

pub const game_over = "This game is over."

// Someone who has a seat in a game. Only this module can make one.
pub check Player {
  pub readonly user_id: Text,
  pub readonly game_id: Text,
  pub readonly game: Game,
  pub readonly seat: Int,
}

fn find_player(db: State, user_id: Str, game_id: Str) -> Player? {
  saved = try db.games.get(game_id)
  Player { user_id, game_id, seat: try saved.seat_of(user_id), game: saved }
}

// A stranger is told the same whether or not the game exists.
pub fn player(db: State, user: User, game_id: Str) -> Player {
  claim succeeds == (db.games.row(game_id) is some(saved) and saved.has_player(user.id))
  claim if succeeds {
    result.user_id == user.id
      and result.game_id == game_id
      and db.games.row(game_id) is some(saved)
      and saved.seats[result.seat].player_id == user.id
  }

  find_player(db, user.id, game_id)
    else fail calls.not_found("You aren't in this game, or it has been canceled.")
}

pub fn Player.is_host(self) -> Bool { @user_id == @game.host_id }

pub fn host(db: State, user: User, game_id: Str) -> Player {
  found = player(db, user, game_id)
  if not found.is_host() { fail calls.forbidden("Only the host can do that.") }
  found
}

// The host of a game that can still be set up.
pub fn lobby_host(db: State, user: User, game_id: Str) -> Player {
  found = host(db, user, game_id)
  if found.game.has_started { fail calls.invalid("This game has already started.") }
  found
}

// A player other than the host.
pub fn guest(db: State, user: User, game_id: Str) -> Player {
  found = player(db, user, game_id)
  if found.is_host() {
    fail calls.forbidden("The host can't leave. Make someone else the host first.")
  }

  found
}

// Returns why this player can't take over as host, or none if they can.
pub fn refusal_to_take_over(db: State, seated: Player, now: Moment) -> Text? {
  if seated.is_host() { return "You're already the host." }
  dealt = puzzle_of(db, seated) else return "This game hasn't started yet."
  standing = dealt.standing(seated.seat)
  if standing.outcome is not :under_way { return game_over }
  if not standing.has_chosen { return "Lock in your nudge first." }
  if seated.game.has_waited(dealt.latest_picture_time(), now) { return none }
  "You can take over once the picture and the host have stayed the same for {takeover_wait / 1m} minutes."
}

// Whoever has a game's code may see who is in it, and ask for a seat.
pub fn game_with_code(db: State, typed: Str) -> (Text, Game) {
  db.games.find(it => it.code, codes.from_typed(typed))
    else fail calls.not_found("No game has that code. Check it, or ask the host for a new one.")
}

// Returns why this person can't have a seat, or none if they can or already do.
pub fn refusal_to_seat(db: State, user_id: Str, game_id: Str, saved: Game) -> Text? {
  if is_over(db, game_id) and not saved.has_player(user_id) { return game_over }
  saved.refusal_to_seat(user_id)
}

// Whether any game follows the player's own.
pub fn has_rematch(db: State, seated: Player) -> Bool {
  db.games.find(it => it.rematch_of, seated.game_id) is not none
}

// The game that follows the player's own, if they're in it or could take a seat in it.
pub fn open_rematch(db: State, seated: Player) -> (Text, Game)? {
  claim if result is some((id, next)) {
    db.games.row(id) is some(saved) and identical(saved, next) and saved.invites(seated.user_id)
  }

  (id, next) = try db.games.find(it => it.rematch_of, seated.game_id)
  if not next.invites(seated.user_id) { return none }
  if refusal_to_seat(db, seated.user_id, id, next) is not none { return none }
  (id, next)
}

// The user's seats in all of their games, with the newest first.
pub fn seats_of(db: State, user: User) -> List<Player> {
  claim every seated in result {
    seated.user_id == user.id and db.games.row(seated.game_id)?.seat_of(user.id) == seated.seat
  }

  game_ids = db.games.all_with_key(it => it.player, user.id).reversed().keys()
  game_ids.filter_map(game_id => find_player(db, user.id, game_id))
}

// The puzzle of the player's own game, or none if it hasn't started.
pub fn puzzle_of(db: State, seated: Player) -> Puzzle? {
  stored = try db.puzzles.get(seated.game_id)
  stored.read(private_rows.read_as(seated.game_id))
}

pub fn started_puzzle(db: State, seated: Player) -> Puzzle {
  puzzle_of(db, seated) else fail calls.invalid("This game hasn't started yet.")
}

// This is the one fact about a puzzle that someone with only the game's code may learn.
pub fn is_over(db: State, game_id: Str) -> Bool {
  stored = db.puzzles.get(game_id) else return false
  dealt = stored.read(private_rows.read_as(game_id)) else panic("a puzzle's key names its owner")
  dealt.outcome() is not :under_way
}

pub fn stage_of(db: State, seated: Player) -> Stage {
  dealt = puzzle_of(db, seated) else return :before
  if dealt.outcome() is :under_way { :round(dealt.next_round()) } else { :after }
}

// The last `count` messages in the player's own game, with the oldest first, and their numbers.
pub fn messages(db: State, seated: Player, count: Size) -> List<(Int, Message)> {
  reader = private_rows.read_as(seated.game_id)
  newest_first = db.messages.all().under(seated.game_id).reversed().limit(count).to_list()
  newest_first.reversed()
    .filter_map((((_, number), stored)) => (number, copy try stored.read(reader)))
}

// The player's own notebook for their game.
pub fn notebook(db: State, seated: Player) -> Notebook {
  claim if db.notebooks.row((seated.game_id, seated.user_id)) is some(row) {
    row.owner == seated.user_id
  }

  stored = db.notebooks.get((seated.game_id, seated.user_id)) else return Notebook {}
  copy stored.read(private_rows.read_as(seated.user_id))
    else panic("a notebook's key names its owner")
}
