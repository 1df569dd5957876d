// These tests break each rule in `State.rules` on purpose. The mutations never do, so nothing else
// would notice if a rule were weakened or removed.

import ../share/guess { Tag }
import ../share/pool { Pin }
import ../share/sky { Nudge }
import ./deal
import ./game { Seat }
import ./puzzle { Mirror, at, noon, nudge, small_puzzle, timed }

// Returns the first rule that's broken if `user_id` turns `before` into `after` at noon.
fn broken_by(user_id: Str, before: State, after: State, role: Int = 0) -> Text? {
  var tx = saved_state.fake_tx(user_id, noon, role)
  saved_state.run_rules(before, after, edit tx)
  tx.broken_rule.map(error => "{error.text()}")
}

// The rules that more than one test breaks.
const host_only = "only the host can change a game, apart from one's own seat"
const fresh_start = "a game starts with nothing played or chosen"
const fixed_past = "past rounds and finished games never change"
const seat_remembers = "a seat remembers everyone who has had it"
const one_seat_each = "nobody has had two seats in a game"
const seated_host = "the host has a seat"
const fixed_crew = "a finished game's crew stays as it is"

// ## States to go from and to

fn held_by(user_id: Str) -> Seat { Seat { player_id: user_id } }
fn left_by(user_id: Str) -> Seat { Seat { player_id: none, former_ids: [user_id] } }

fn anns_game() -> Game {
  Game {
    name: "Orion",
    code: "ORION",
    host_id: "ann",
    created: noon,
    seats: [held_by("ann"), held_by("bo")],
  }
}

// Each of these States has one game, whose id is "1".
fn state_of(saved: Game, dealt: Puzzle?) -> State {
  var db = State {}
  db.games.insert("1", Game { ..saved, has_started: dealt is not none })
  if dealt is some(row) { db.puzzles.insert("1", Private("1", row)) }
  db
}

// Ann's game before it starts, in which she has said one thing.
fn lobby() -> State { state_of(anns_game(), none).with_message(0, "ann") }

// Ann's game with this puzzle, in which she holds two mirrors and Bo holds one.
fn playing(dealt: Puzzle?) -> State {
  var saved = anns_game()
  saved.seats[1].mirror_count = 1
  state_of(saved, dealt)
}

// Ann's game, started with these seats and any deal.
fn started(seats: [Seat], is_over: Bool = false) -> State {
  saved = Game { ..anns_game(), seats }
  dealt = deal.new_puzzle(saved.mirror_counts(), saved.difficulty, deal.draw_rolls(), noon)
  state_of(saved, if is_over { called_off(dealt) } else { dealt })
}

fn State.edited(self, make_edit: fn(edit State)) -> State {
  var db = copy self
  make_edit(edit db)
  db
}

fn State.with_game(self, make_edit: fn(edit Game)) -> State {
  var saved = @games.get("1") else panic("there's a game")
  make_edit(edit saved)
  @edited(db => db.games.put("1", saved))
}

fn State.with_message(self, number: Int, author_id: Str) -> State {
  message = Message { author_id, stage: :before, text: "It's {author_id}." }
  @edited(db => db.messages.put(("1", number), Private("1", message)))
}

// Puts a notebook that belongs to `owner` in `player_id`'s place.
fn State.with_notebook(self, player_id: Str, owner: Str, guesses: [Guess] = []) -> State {
  @edited(db => db.notebooks.put(("1", player_id), Private(owner, Notebook { guesses })))
}

// ## Lobbies, and what players write

test "only staff can set someone else's name" {
  named = lobby().edited(db => db.names.put("ann", "Ann"))
  expect broken_by("ann", lobby(), named) is none
  expect broken_by("bo", lobby(), named) == "only staff can set someone else's name"
  expect broken_by("bo", lobby(), named, role: Role.staff.rank()) is none
}

test "nobody makes a game in someone else's name" {
  anns = Game { ..anns_game(), code: "LYRA", seats: [held_by("ann")] }
  bos = Game { ..anns, host_id: "bo" }
  expect broken_by("ann", lobby(), lobby().edited(db => db.games.put("2", anns))) is none
  expect broken_by("ann", lobby(), lobby().edited(db => db.games.put("2", bos)))
    == "nobody makes a game in someone else's name"
}

test "nobody is put in a game by someone else" {
  with_cy = lobby().with_game(saved => saved.add_player("cy"))
  expect broken_by("cy", lobby(), with_cy) is none
  expect broken_by(each("ann", "bo"), lobby(), with_cy) == "nobody is put in a game by someone else"
}

test "only the host can change a game, apart from one's own seat" {
  without_bo = lobby().with_game(saved => saved.remove_player("bo"))
  expect broken_by(each("ann", "bo"), lobby(), without_bo) is none
  expect broken_by("cy", lobby(), without_bo) == host_only
  expect broken_by("bo", lobby(), lobby().with_game(saved => saved.code = "X")) == host_only
  expect broken_by("bo", lobby(), lobby().edited(db => db.games.remove("1"))) == host_only
}

test "a player can't choose how many mirrors they hold, or add a seat that's open" {
  (user_id, seats) = each<(Text, List<Seat>)>(
    ("bo", [held_by("ann"), Seat { player_id: "bo", mirror_count: 3 }]),
    ("cy", [held_by("ann"), held_by("bo"), Seat { player_id: "cy", mirror_count: 3 }]),
    ("bo", [held_by("ann"), held_by("bo"), Seat { player_id: none }]),
  )
  after = lobby().with_game(saved => saved = Game { ..saved, seats })
  expect broken_by(user_id, lobby(), after) == host_only
}

test "only the crew talks, each in their own name" {
  expect broken_by("bo", lobby(), lobby().with_message(1, "bo")) is none

  rule = "only the crew talks, each in their own name"
  expect broken_by("ann", lobby(), lobby().with_message(1, "bo")) == rule
  expect broken_by("cy", lobby(), lobby().with_message(1, "cy")) == rule
  expect broken_by("bo", lobby(), lobby().with_message(0, "bo")) == rule
  expect broken_by("ann", lobby(), lobby().edited(db => db.messages.remove(("1", 0)))) == rule
}

test "only its owner writes in a notebook" {
  expect broken_by("bo", lobby(), lobby().with_notebook("bo", "bo")) is none

  rule = "only its owner writes in a notebook"
  expect broken_by("ann", lobby(), lobby().with_notebook("bo", each("bo", "ann"))) == rule
  expect broken_by("bo", lobby(), lobby().with_notebook("bo", "ann")) == rule
}

// ## Puzzles

// The small puzzle, after these seats have chosen these nudges in its first round.
fn chosen(choices: [(Int, Nudge)], round_limit: Size = 10) -> Puzzle {
  var dealt = small_puzzle(round_limit: round_limit)
  for (seat, choice) in choices {
    dealt.choose(seat, 1, choice, noon) catch _ { panic("refused") }
  }

  dealt
}

// A deal that suits `playing`, after this edit to its mirrors.
fn dealt_with(round_limit: Size = 14, make_edit: fn(edit List<Mirror>)) -> Puzzle {
  var mirrors: List<Mirror> = [
    Mirror { seat: 0, start: at(2, 0), is_backward: false },
    Mirror { seat: 0, start: at(0, -2), is_backward: true },
    Mirror { seat: 1, start: at(-1, 1), is_backward: false },
  ]
  make_edit(edit mirrors)
  Puzzle(mirrors, 2, round_limit, noon)
}

fn called_off(take played: Puzzle) -> Puzzle {
  played.call_off() catch _ { panic("refused") }
  played
}

test "a game starts with nothing played or chosen" {
  var dealt = dealt_with(_ => {})
  expect broken_by("ann", playing(none), playing(dealt)) is none
  expect broken_by("ann", playing(none), playing(called_off(dealt))) == fresh_start

  dealt.choose(1, 1, nudge(2, :up), noon)
  expect broken_by("ann", playing(none), playing(dealt)) == fresh_start
}

test "a deal is what the lobby promised" {
  dealt = each(
    dealt_with(round_limit: 13, _ => {}),
    dealt_with(mirrors => mirrors[0].is_backward = true),
    dealt_with(mirrors => mirrors[1].is_backward = false),
    dealt_with(mirrors => mirrors[2].start = at(0, 0)),
    dealt_with(mirrors => mirrors[2].start = at(2, 2)),
  )
  expect broken_by("ann", playing(none), playing(dealt)) == "a deal is what the lobby promised"
}

test "a deal can be won within its rounds" {
  uneven = dealt_with(mirrors => mirrors[2].start = at(2, 1))
  expect broken_by("ann", playing(none), playing(uneven)) == "a deal can be won within its rounds"
}

test "the mirrors stay as they were dealt" {
  redealt = deal.new_puzzle([2, 1], :gentle, deal.draw_rolls(), noon)
  after = playing(each<Puzzle?>(small_puzzle(round_limit: 11), redealt, none))
  expect broken_by("ann", playing(small_puzzle()), after) == "the mirrors stay as they were dealt"
}

test "past rounds never change" {
  played = chosen([(0, nudge(0, :up)), (1, nudge(2, :up))])
  rewritten = chosen([(0, nudge(0, :down)), (1, nudge(2, :up))])
  expect broken_by("ann", playing(played), playing(each(small_puzzle(), rewritten))) == fixed_past
}

test "a round is played from everyone's own choice" {
  anns = (0, nudge(0, :up))
  bos = (1, nudge(2, :up))
  not_bos = (1, nudge(2, :down))
  (fresh, waiting, played) =
    (playing(chosen([])), playing(chosen([bos])), playing(chosen([bos, anns])))
  expect broken_by("bo", fresh, waiting) is none
  expect broken_by("ann", waiting, played) is none

  rule = "a round is played from everyone's own choice"
  expect broken_by(each("ann", "cy"), fresh, waiting) == rule
  expect broken_by("ann", waiting, fresh) == rule
  expect broken_by("ann", fresh, played) == rule
  expect broken_by("ann", waiting, playing(chosen([not_bos, anns]))) == rule
}

test "a picture's time is when it appeared" {
  rule = "a picture's time is when it appeared"
  mistimed = timed(dealt_with(_ => {}), each<Moment?>(none, noon - 1s))
  expect broken_by("ann", playing(none), playing(mistimed)) == rule

  (waiting, played) =
    (chosen([(1, nudge(2, :up))]), chosen([(0, nudge(0, :up)), (1, nudge(2, :up))]))
  waited = playing(timed(waiting, noon - 1h))
  expect broken_by("ann", waited, playing(played)) is none
  expect broken_by("ann", waited, playing(timed(played, noon - 1h))) == rule
  expect broken_by("bo", playing(timed(small_puzzle(), noon - 1h)), playing(waiting)) == rule
}

test "only the host ends a game early, and then it stays ended" {
  (under_way, ended) = (playing(small_puzzle()), playing(called_off(small_puzzle())))
  expect broken_by("ann", under_way, ended) is none
  expect broken_by("bo", under_way, ended) == "only the host ends a game early"
  expect broken_by("ann", ended, under_way) == fixed_past
}

fn extended(take played: Puzzle, shown_limit: Int) -> Puzzle {
  played.add_rounds(shown_limit) catch _ { panic("refused") }
  played
}

test "only the host adds rounds, and none is taken away" {
  longer = extended(small_puzzle(), 10)
  (usual, once, twice) = (playing(small_puzzle()), playing(longer), playing(extended(longer, 14)))
  expect broken_by("ann", usual, once) is none and broken_by("ann", once, twice) is none

  rule = "only the host adds rounds, and none is taken away"
  expect broken_by("bo", usual, once) == rule
  expect broken_by("ann", twice, once) == rule and broken_by("ann", twice, usual) == rule
}

test "a game starts with no extra rounds, and a finished one gets none" {
  dealt = extended(dealt_with(round_limit: 10, _ => {}), 10)
  expect broken_by("ann", playing(none), playing(dealt)) == fresh_start

  nudges = [(0, nudge(0, :up)), (1, nudge(2, :up))]
  var revived = extended(small_puzzle(round_limit: 1), 1)
  for (seat, choice) in nudges { revived.choose(seat, 1, choice, noon) }
  expect broken_by("ann", playing(chosen(nudges, round_limit: 1)), playing(revived)) == fixed_past
}

test "a game's seats match its puzzle" {
  rule = "a game's seats match its puzzle"
  dealt = each(
    deal.new_puzzle([1, 2], :gentle, deal.draw_rolls(), noon),
    dealt_with(mirrors => mirrors.reverse()),
  )
  expect broken_by("ann", playing(none), playing(dealt)) == rule
  expect broken_by("ann", lobby(), lobby().with_game(saved => saved.has_started = true)) == rule
}

// ## Sharing and pinning

fn switched(take played: Puzzle, seat: Int, is_on: Bool) -> Puzzle {
  played.set_sharing(seat, is_on) catch _ { panic("refused") }
  played
}

test "only a seat's player shares its nudges, and none is taken back" {
  played = chosen([(0, nudge(0, :up)), (1, nudge(2, :up))])
  shared = switched(played, 1, true)
  (unshared, on, off) = (playing(played), playing(shared), playing(switched(shared, 1, false)))
  expect broken_by("bo", unshared, on) is none and broken_by("bo", on, off) is none

  rule = "only a seat's player shares its nudges, and none is taken back"
  expect broken_by("ann", unshared, on) == rule and broken_by("ann", unshared, off) == rule
  expect broken_by("ann", on, off) == rule
  expect broken_by("bo", on, unshared) == rule and broken_by("bo", off, unshared) == rule
}

test "a seat's switch goes off when its player goes" {
  on = switched(small_puzzle(), 1, true)
  (user_id, is_on) = (each("ann", "bo"), each(false, true))
  after = playing(switched(on, 1, is_on)).with_game(saved => saved.remove_player("bo"))
  expect broken_by(user_id, playing(on), after)
    == if is_on { "a seat's switch goes off when its player goes" } else { none }
}

const bos_pin = Pin {
  mirror: 2,
  seat: 1,
  tag: Tag { after_round: 0, cell: at(1, 1) },
  is_backward: true,
}

fn pinned(take played: Puzzle, pin: Pin) -> Puzzle {
  played.pin(pin) catch _ { panic("refused") }
  played
}

// Both players' notebooks have the guess that's in `bos_pin`.
fn guessing(played: Puzzle) -> State {
  guesses = [Guess { mirror: 2, tag: bos_pin.tag, is_backward: true }]
  playing(played).with_notebook("ann", "ann", guesses).with_notebook("bo", "bo", guesses)
}

test "only a seat's player changes its pins, by copying their own guess" {
  (bare, with_pin) = (guessing(small_puzzle()), guessing(pinned(small_puzzle(), bos_pin)))
  expect broken_by("bo", bare, with_pin) is none
  expect broken_by("bo", with_pin, bare) is none

  rule = "only a seat's player changes its pins, by copying their own guess"
  expect broken_by("ann", bare, with_pin) == rule
  expect broken_by("ann", with_pin, bare) == rule
  not_a_copy = each(
    Pin { ..bos_pin, is_backward: false },
    Pin { ..bos_pin, tag: Tag { after_round: 0, cell: at(0, 1) } },
  )
  expect broken_by("bo", bare, guessing(pinned(small_puzzle(), not_a_copy))) == rule
}

test "a game starts with nothing shared or pinned, and a finished one's switches stay as they are" {
  dealt = dealt_with(_ => {})
  pooled = each(switched(dealt, 0, true), pinned(dealt, bos_pin))
  expect broken_by("ann", playing(none), playing(pooled)) == fresh_start

  (ended, ended_on) = (called_off(small_puzzle()), called_off(switched(small_puzzle(), 0, true)))
  expect broken_by("ann", playing(ended), playing(ended_on)) == fixed_past
}

// ## Seats and settings in a game that has started

test "not even the host can change a game's settings once it has started" {
  db = started([held_by("ann"), held_by("bo")])
  expect broken_by("ann", db, db.with_game(saved => saved.turn_out("bo", "LYRA"))) is none

  rule = "a game's settings are fixed once it starts"
  expect broken_by("ann", db, db.with_game(saved => saved.difficulty = :fiendish)) == rule
  expect broken_by("ann", db, db.with_game(saved => saved.name = "Lyra")) == rule
}

test "a player can't trade places with another once the game has started" {
  was = Game { ..anns_game(), has_started: true }
  traded = Game { ..was, seats: was.seats.reversed() }
  expect not traded.is_same_but_for(was, "bo")
}

test "not even the host can trade places once the game has started" {
  db = started([held_by("ann"), held_by("bo")])
  expect broken_by("ann", db, db.with_game(saved => saved.seats.reverse())) == seat_remembers
  traded = db.with_game(saved => {
    saved.seats = [
      Seat { ..left_by("ann"), player_id: "bo" },
      Seat { ..left_by("bo"), player_id: "ann" },
    ]
  })

  expect broken_by("ann", db, traded) == one_seat_each
}

test "someone who has left can come back only to their own seat" {
  db = started([held_by("ann"), left_by("bo"), left_by("cy")])
  expect broken_by("bo", db, db.with_game(saved => saved.seats[1].player_id = "bo")) is none
  expect broken_by("di", db, db.with_game(saved => saved.seats[2].player_id = "di")) is none
  expect broken_by("bo", db, db.with_game(saved => saved.seats[2].player_id = "bo"))
    == one_seat_each

  forgotten = db.with_game(saved => saved.seats[1].former_ids = [])
  expect broken_by("ann", db, forgotten) == seat_remembers
  expect broken_by("bo", db, forgotten) == host_only
}

test "nobody leaves a seat without its remembering them, or holds two" {
  db = started([held_by("ann"), held_by("bo"), left_by("cy")])
  expect broken_by("bo", db, db.with_game(saved => saved.seats[1] = left_by("bo"))) is none

  forgotten = db.with_game(saved => saved.seats[1].player_id = none)
  expect broken_by("ann", db, forgotten) == seat_remembers
  expect broken_by("bo", db, forgotten) == host_only
  user_id = each("ann", "bo")
  expect broken_by(user_id, db, db.with_game(saved => saved.seats[2].player_id = user_id))
    == one_seat_each
}

test "a player can't tie someone else to a seat, which would bar them from the others" {
  db = started([held_by("ann"), held_by("bo"), left_by("cy")])
  tied = db.with_game(saved => saved.seats[each(1, 2)].former_ids.push("di"))
  expect broken_by("bo", db, tied) == host_only
}

test "a finished game's crew stays as it is" {
  (user_id, is_over) = (each("ann", "bo", "cy", "di"), each(false, true))
  db = started([held_by("ann"), held_by("bo"), left_by("cy")], is_over: is_over)
  after = db.with_game(saved => {
    if user_id is "ann" | "bo" { saved.remove_player("bo") } else { saved.add_player(user_id) }
  })

  expect broken_by(user_id, db, after) == if is_over { fixed_crew } else { none }
}

// ## The host

test "the host can't leave" {
  db = started([held_by("ann"), held_by("bo")])
  expect broken_by("ann", db, db.with_game(saved => saved.remove_player("ann"))) == seated_host
}

fn State.with_host(self, host_id: Str, since: Moment = noon) -> State {
  @with_game(saved => saved.make_host(host_id, since))
}

test "a change of host is timed, and changes nothing else" {
  db = started([held_by("ann"), held_by("bo"), left_by("cy")])
  expect broken_by("ann", db, db.with_host("bo")) is none

  rule = "a change of host is timed, and changes nothing else"
  expect broken_by("ann", db, db.with_game(saved => saved.host_id = "bo")) == rule
  expect broken_by("ann", db, db.with_host("bo", since: noon + 1s)) == rule
  expect broken_by("ann", db, db.with_host("ann")) == rule
  expect broken_by("ann", db, db.with_host("bo").with_game(saved => saved.remove_player("ann")))
    == rule
}

test "the role goes only to someone with a seat, and only while the game isn't over" {
  seats = [held_by("ann"), held_by("bo"), left_by("cy")]
  (under_way, over) = (started(seats), started(seats, is_over: true))
  expect broken_by("ann", under_way, under_way.with_host(each("cy", "di"))) == seated_host
  expect broken_by("ann", over, over.with_host("bo")) == fixed_crew
}

test "the role is handed over, or taken by a player who has locked in and waited" {
  locked_in = chosen([(1, nudge(2, :up))])
  (in_time, too_recent) = (noon - 10m, noon - 10m + 1ms)
  waited = timed(locked_in, each<Moment?>(none, in_time))
  host_changed = each<Moment?>(none, in_time)
  ready = playing(waited).with_game(saved => saved.host_changed = host_changed)
  expect broken_by("bo", ready, ready.with_host("bo")) is none
  expect broken_by("ann", playing(locked_in), playing(locked_in).with_host("bo")) is none

  rule = "the role is handed over, or taken by a player who has locked in and waited"
  expect broken_by("bo", ready, ready.with_host("cy")) == rule
  expect broken_by("cy", ready, ready.with_host("cy")) == rule
  for unready in [
    playing(timed(locked_in, too_recent)),
    playing(waited).with_host("ann", since: too_recent),
    playing(timed(small_puzzle(), in_time)),
    playing(none),
    playing(called_off(waited)),
  ] {
    expect broken_by("bo", unready, unready.with_host("bo")) == rule
  }
}

test "the wait runs from the later of the picture and the change of host, if either has a time" {
  (in_time, too_recent) = (noon - 10m, noon - 10m + 1ms)
  expect anns_game().has_waited(each<Moment?>(none, in_time), noon)
  expect not anns_game().has_waited(each(too_recent, noon + 24h), noon)
  expect Game { ..anns_game(), host_changed: in_time }.has_waited(in_time, noon)
  expect not Game { ..anns_game(), host_changed: too_recent }.has_waited(
    each<Moment?>(none, in_time),
    noon,
  )
}
