// Proves that no reply gives a secret away. Each proof calls a real export on two states that
// differ only in what's hidden from the user, and the two replies or refusals have to be identical.
// Nothing calls this code.
import calls { Seen }
import server/backend { Now, Tx, User }
import server/private_rows
import ../share/guess { Guess }
import ../share/setup { Difficulty, MirrorCount }
import ../share/sky { Direction }
import ../share/writing { Remark }
import ./access
import ./crew
import ./extra_time
import ./games
import ./guesses
import ./hosting
import ./lobby
import ./notes
import ./nudges
import ./pooling
import ./puzzle { Puzzle }
import ./rematch
import ./state { State }
import ./talk

// The states may differ in everyone else's notes and guesses, in any game, whether or not it's
// over, and in what `hides_puzzle` allows.
pub type Worlds { one: State, other: State, user: User }
  claim have_same_open_rows(@one, @other, @user.id)
  claim every id: Text { hides_puzzle(@one, @other, @user.id, id) }

spec fn have_same_open_rows(one: State, other: State, user_id: Str) -> Bool {
  identical(one.names, other.names)
    and identical(one.games, other.games)
    and identical(one.messages, other.messages)
    and every id: Text {
      one.notebooks.row((id, user_id)) == other.notebooks.row((id, user_id))
    }
}

// A player's puzzles have to look alike from their seat. Anyone else's need only agree on whether
// they're over.
spec fn hides_puzzle(one: State, other: State, user_id: Str, id: Str) -> Bool {
  if one.puzzles.row(id) == other.puzzles.row(id) { return true }
  first = puzzle_in(one, id) else return false
  second = puzzle_in(other, id) else return false
  match one.games.row(id)?.seat_of(user_id) {
    some(seat) => puzzle.look_alike(first, second, seat) and puzzle.have_same_holders(first, second)
    none => (first.outcome() is :under_way) == (second.outcome() is :under_way)
  }
}

pub spec fn puzzle_in(db: State, id: Str) -> Puzzle? {
  stored = try db.puzzles.row(id)
  stored.read(private_rows.read_as(id))
}

type Response<T, E> = replied(T) | refused(E)

fn response_to<T, E>(call: fn() -> T fails E) -> Response<T, E> {
  :replied(call() catch refusal { return :refused(refusal) })
}

// ## Queries

fn Worlds.replies_agree<T, E>(self, ask: fn(State) -> T fails E) -> ProofOnly<Bool> fails nothing {
  (first, second) = (response_to(() => ask(@one)), response_to(() => ask(@other)))
  proof_only(identical(first, second))
}

pub fn Worlds.show(self, id: Text) -> ProofOnly<Bool> {
  claim result

  @replies_agree(db => games.show(@user, db, id))
}

pub fn Worlds.my_games(self) -> ProofOnly<Bool> {
  claim result

  @replies_agree(db => games.mine(@user, db))
}

pub fn Worlds.my_notes(self, id: Text) -> ProofOnly<Bool> {
  claim result

  @replies_agree(db => notes.mine(@user, db, id))
}

pub fn Worlds.latest_talk(self, id: Text, count: Size, back_to: Size?) -> ProofOnly<Bool> {
  claim result

  @replies_agree(db => talk.latest(@user, db, id, count, back_to))
}

pub fn Worlds.invitation(self, code: Text) -> ProofOnly<Bool> {
  claim result

  @replies_agree(db => crew.invitation(@user, db, code))
}

pub fn Worlds.can_take_over(self, now: Now, id: Text) -> ProofOnly<Bool> {
  claim result

  @replies_agree(db => hosting.can_take_over(@user, db, now, id))
}

// ## Mutations

// A mutation also mustn't copy a secret into a row that the user could then read.
fn Worlds.saves_agree<T, E>(self, change: fn(edit State) -> T fails E) -> ProofOnly<Bool>
    fails nothing {
  ((first, one), (second, other)) = (dry_run(copy @one, change), dry_run(copy @other, change))
  proof_only(identical(first, second) and have_same_open_rows(one, other, @user.id))
}

fn dry_run<T, E>(take db: State, change: fn(edit State) -> T fails E) -> (Response<T, E>, State) {
  reply = response_to(() => change(edit db))
  (reply, db)
}

pub fn Worlds.choose(
  self,
  now: Now,
  id: Text,
  round: Int,
  mirror: Int,
  direction: Direction,
) -> ProofOnly<Bool> {
  claim result

  @saves_agree((edit db) => nudges.choose(@user, edit db, now, id, round, mirror, direction))
}

pub fn Worlds.take_back(self, id: Text, round: Int) -> ProofOnly<Bool> {
  claim result

  @saves_agree((edit db) => nudges.take_back(@user, edit db, id, round))
}

pub fn Worlds.call_off(self, id: Text) -> ProofOnly<Bool> {
  claim result

  @saves_agree((edit db) => nudges.call_off(@user, edit db, id))
}

pub fn Worlds.add_rounds(self, id: Text, shown_limit: Int) -> ProofOnly<Bool> {
  claim result

  @saves_agree((edit db) => extra_time.add_rounds(@user, edit db, id, shown_limit))
}

pub fn Worlds.set_sharing(self, id: Text, is_on: Bool) -> ProofOnly<Bool> {
  claim result

  @saves_agree((edit db) => pooling.set_sharing(@user, edit db, id, is_on))
}

pub fn Worlds.pin(self, id: Text, seen: Seen<Guess>) -> ProofOnly<Bool> {
  claim result

  @saves_agree((edit db) => pooling.pin(@user, edit db, id, seen))
}

pub fn Worlds.unpin(self, id: Text, mirror: Int) -> ProofOnly<Bool> {
  claim result

  @saves_agree((edit db) => pooling.unpin(@user, edit db, id, mirror))
}

pub fn Worlds.tag(
  self,
  id: Text,
  mirror: Int,
  after_round: Int,
  x: Int,
  y: Int,
) -> ProofOnly<Bool> {
  claim result

  @saves_agree((edit db) => guesses.tag(@user, edit db, id, mirror, after_round, x, y))
}

pub fn Worlds.untag(self, id: Text, mirror: Int) -> ProofOnly<Bool> {
  claim result

  @saves_agree((edit db) => guesses.untag(@user, edit db, id, mirror))
}

pub fn Worlds.set_backward(self, id: Text, mirror: Int, is_backward: Bool) -> ProofOnly<Bool> {
  claim result

  @saves_agree((edit db) => guesses.set_backward(@user, edit db, id, mirror, is_backward))
}

pub fn Worlds.add_note(self, id: Text, text: Remark) -> ProofOnly<Bool> {
  claim result

  @saves_agree((edit db) => notes.add(@user, edit db, id, text))
}

pub fn Worlds.delete_note(self, id: Text, number: Int) -> ProofOnly<Bool> {
  claim result

  @saves_agree((edit db) => notes.delete(@user, edit db, id, number))
}

pub fn Worlds.say(self, id: Text, text: Remark) -> ProofOnly<Bool> {
  claim result

  @saves_agree((edit db) => talk.say(@user, edit db, id, text))
}

pub fn Worlds.join(self, code: Text) -> ProofOnly<Bool> {
  claim result

  @saves_agree((edit db) => crew.join(@user, edit db, code))
}

pub fn Worlds.leave(self, id: Text) -> ProofOnly<Bool> {
  claim result

  @saves_agree((edit db) => crew.leave(@user, edit db, id))
}

pub fn Worlds.hand_over(self, now: Now, id: Text, player_id: Text) -> ProofOnly<Bool> {
  claim result

  @saves_agree((edit db) => hosting.hand_over(@user, edit db, now, id, player_id))
}

pub fn Worlds.take_over(self, now: Now, id: Text) -> ProofOnly<Bool> {
  claim result

  @saves_agree((edit db) => hosting.take_over(@user, edit db, now, id))
}

pub fn Worlds.give_mirrors(self, id: Text, player_id: Text, count: MirrorCount) -> ProofOnly<Bool> {
  claim result

  @saves_agree((edit db) => lobby.give_mirrors(@user, edit db, id, player_id, count))
}

pub fn Worlds.set_difficulty(self, id: Text, difficulty: Difficulty) -> ProofOnly<Bool> {
  claim result

  @saves_agree((edit db) => lobby.set_difficulty(@user, edit db, id, difficulty))
}

pub fn Worlds.cancel(self, id: Text) -> ProofOnly<Bool> {
  claim result

  @saves_agree((edit db) => lobby.cancel(@user, edit db, id))
}

// These five draw random numbers first, and then make a change. Both worlds get the same new ids.
fn Worlds.changes_agree<T, E>(
  self,
  tx: Tx,
  save: fn(edit State, edit Tx) -> T fails E,
) -> ProofOnly<Bool> {
  @saves_agree((edit db) => {
    var own = copy tx

    // allow(lost-edit): nothing here is saved.
    save(edit db, edit own)
  })
}

pub fn Worlds.host(self, change: games.NewGame, tx: Tx) -> ProofOnly<Bool> {
  claim result

  @changes_agree(tx, (edit db, edit own) => change.save(@user, edit db, edit own))
}

pub fn Worlds.remove(self, change: crew.Removal, tx: Tx) -> ProofOnly<Bool> {
  claim result

  @changes_agree(tx, (edit db, edit own) => change.save(@user, edit db, edit own))
}

pub fn Worlds.new_code(self, change: crew.NewCode, tx: Tx) -> ProofOnly<Bool> {
  claim result

  @changes_agree(tx, (edit db, edit own) => change.save(@user, edit db, edit own))
}

pub fn Worlds.play_again(self, change: rematch.Request, tx: Tx) -> ProofOnly<Bool> {
  claim result

  prove every id: Text {
    if access.is_over(@one, id) returns first and access.is_over(@other, id) returns second {
      first == second
    }
  }

  @changes_agree(tx, (edit db, edit own) => change.save(@user, edit db, edit own))
}

pub fn Worlds.start(self, change: lobby.Start, tx: Tx) -> ProofOnly<Bool> {
  claim result

  @changes_agree(tx, (edit db, edit own) => change.save(@user, edit db, edit own))
}
