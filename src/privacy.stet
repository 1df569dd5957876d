// Proves that no reply gives a secret away. Each proof calls a real export on two states that
// differ only in what's hidden from the user, and the two replies or refusals have to be identical.
// Nothing calls this code. A new export that reads a puzzle or a notebook needs a line here.
import server/backend { User }
import server/private_rows
import ./crew
import ./games
import ./notes
import ./puzzle { Puzzle }
import ./state { State }
import ./talk

// The states may differ in everyone else's notes and guesses, in any game, whether or not it's
// over, and in what `hides_puzzle` allows.
pub type Worlds { one: State, other: State, user: User }
  claim have_same_open_rows(@one, @other, @user.id)
  claim every id: Text { hides_puzzle(@one, @other, @user.id, id) }

spec fn have_same_open_rows(one: State, other: State, user_id: Str) -> Bool {
  identical(one.names, other.names)
    and identical(one.games, other.games)
    and identical(one.messages, other.messages)
    and every id: Text {
      one.notebooks.row((id, user_id)) == other.notebooks.row((id, user_id))
    }
}

// A player's puzzles have to look alike from their seat. Anyone else's need only agree on whether
// they're over.
spec fn hides_puzzle(one: State, other: State, user_id: Str, id: Str) -> Bool {
  if one.puzzles.row(id) == other.puzzles.row(id) { return true }
  first = puzzle_in(one, id) else return false
  second = puzzle_in(other, id) else return false
  match one.games.row(id)?.seat_of(user_id) {
    some(seat) => puzzle.look_alike(first, second, seat)
    none => (first.outcome() is :under_way) == (second.outcome() is :under_way)
  }
}

spec fn puzzle_in(db: State, id: Str) -> Puzzle? {
  stored = try db.puzzles.row(id)
  stored.read(private_rows.read_as(id))
}

type Outcome<T, E> = replied(T) | refused(E)

fn outcome<T, E>(call: fn() -> T fails E) -> Outcome<T, E> {
  :replied(call() catch refusal { return :refused(refusal) })
}

// ## Queries

fn Worlds.replies_agree<T, E>(self, ask: fn(State) -> T fails E) -> ProofOnly<Bool> fails nothing {
  (first, second) = (outcome(() => ask(@one)), outcome(() => ask(@other)))
  proof_only(identical(first, second))
}

pub fn Worlds.show(self, id: Text) -> ProofOnly<Bool> {
  claim result

  @replies_agree(db => games.show(@user, db, id))
}

pub fn Worlds.my_games(self) -> ProofOnly<Bool> {
  claim result

  @replies_agree(db => games.mine(@user, db))
}

pub fn Worlds.my_notes(self, id: Text) -> ProofOnly<Bool> {
  claim result

  @replies_agree(db => notes.mine(@user, db, id))
}

pub fn Worlds.latest_talk(self, id: Text, count: Size) -> ProofOnly<Bool> {
  claim result

  @replies_agree(db => talk.latest(@user, db, id, count))
}

pub fn Worlds.invitation(self, code: Text) -> ProofOnly<Bool> {
  claim result

  @replies_agree(db => crew.invitation(@user, db, code))
}
