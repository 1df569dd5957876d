// These tests break each rule in `State.rules` on purpose. The mutations never do, so nothing else
// would notice if a rule were weakened or removed.

import ../share/guess { Tag }
import ../share/pool { Pin }
import ../share/sky { Nudge }
import ./deal
import ./game { Seat }
import ./puzzle { Mirror, at, noon, nudge, small_puzzle, timed }

fn anns_game() -> Game {
  Game {
    name: "Orion",
    code: "ORION",
    host_id: "ann",
    created: noon,
    seats: [Seat { player_id: "ann" }, Seat { player_id: "bo" }],
  }
}

// Returns whether the rules let `user_id` make this edit, starting from a State in which Ann hosts
// a game.
fn is_allowed(user_id: Str, role: Int = 0, make_edit: fn(edit State)) -> Bool {
  var before = State {}
  before.games.insert("1", anns_game())
  before.messages.insert(("1", 0), Private("1", Message {
    author_id: "ann",
    stage: :before,
    text: "Hi",
  }))

  var after = copy before, tx = saved_state.fake_tx(user_id, noon, role)
  make_edit(edit after)
  saved_state.run_rules(before, after, edit tx)
  tx.broken_rule is none  // It's an Error, whose text() is the rule's message, or else its name.
}

test "only staff can set someone else's name" {
  expect is_allowed("ann", current => current.names.put("ann", "Ann"))
  expect not is_allowed("bo", current => current.names.put("ann", "Ann"))
  expect is_allowed("bo", Role.staff.rank(), current => current.names.put("ann", "Ann"))
}

test "nobody makes a game in someone else's name" {
  another = Game { ..anns_game(), code: "LYRA", seats: [Seat { player_id: "ann" }] }
  expect is_allowed("ann", current => current.games.put("2", another))
  expect not is_allowed("ann", current => current.games.put("2", Game { ..another, host_id: "bo" }))
}

test "nobody is put in a game by someone else" {
  var with_cy = anns_game()
  with_cy.add_player("cy")
  expect is_allowed("cy", current => current.games.put("1", with_cy))
  expect not is_allowed(each("ann", "bo"), current => current.games.put("1", with_cy))
}

test "only the host can change a game, apart from one's own seat" {
  var without_bo = anns_game()
  without_bo.remove_player("bo")
  expect is_allowed(each("ann", "bo"), current => current.games.put("1", without_bo))
  expect not is_allowed("cy", current => current.games.put("1", without_bo))
  expect not is_allowed("bo", current => current.games.put("1", Game { ..anns_game(), code: "X" }))
  expect not is_allowed("bo", current => current.games.remove("1"))
}

test "a player can't choose how many mirrors they hold, or add a seat that's open" {
  (user_id, seats) = each<(Text, List<Seat>)>(
    ("bo", [held_by("ann"), Seat { player_id: "bo", mirror_count: 3 }]),
    ("cy", [held_by("ann"), held_by("bo"), Seat { player_id: "cy", mirror_count: 3 }]),
    ("bo", [held_by("ann"), held_by("bo"), Seat { player_id: none }]),
  )
  expect not is_allowed(user_id, current => current.games.put("1", Game { ..anns_game(), seats }))
}

test "a player can't trade places with another once the game has started" {
  started = Game { ..anns_game(), has_started: true }
  traded = Game { ..started, seats: started.seats.reversed() }
  expect not traded.is_same_but_for(started, "bo")
}

test "only the crew talks, each in their own name" {
  from_bo = Private("1", Message { author_id: "bo", stage: :before, text: "Hello" })
  from_cy = Private("1", Message { author_id: "cy", stage: :before, text: "Hello" })
  expect is_allowed("bo", current => current.messages.put(("1", 1), from_bo))
  expect not is_allowed("ann", current => current.messages.put(("1", 1), from_bo))
  expect not is_allowed("cy", current => current.messages.put(("1", 1), from_cy))
  expect not is_allowed("bo", current => current.messages.put(("1", 0), from_bo))
  expect not is_allowed("ann", current => current.messages.remove(("1", 0)))
}

test "only its owner writes in a notebook" {
  (bos, anns) = (Private("bo", Notebook {}), Private("ann", Notebook {}))
  expect is_allowed("bo", current => current.notebooks.put(("1", "bo"), bos))
  expect not is_allowed(
    "ann",
    current => current.notebooks.put(("1", "bo"), each(copy bos, copy anns)),
  )
  expect not is_allowed("bo", current => current.notebooks.put(("1", "bo"), anns))
}

// ## Puzzles

// Returns the rule that's broken if `user_id` turns the puzzle `was` into `now`, or "" if none is.
fn broken_by(user_id: Str, was: Puzzle?, now: Puzzle?) -> Text {
  var tx = saved_state.fake_tx(user_id, noon, 0)
  saved_state.run_rules(state_with(was), state_with(now), edit tx)
  tx.broken_rule?.text() else ""
}

fn state_with(dealt: Puzzle?) -> State {
  var db = State {}, saved = anns_game()
  saved.seats[1].mirror_count = 1
  saved.has_started = dealt is not none
  db.games.insert("1", saved)
  if dealt is some(row) { db.puzzles.insert("1", Private("1", row)) }
  db
}

// The small puzzle, after these seats have chosen these nudges in its first round.
fn chosen(choices: [(Int, Nudge)], round_limit: Size = 10) -> Puzzle {
  var dealt = small_puzzle(round_limit: round_limit)
  for (seat, choice) in choices {
    dealt.choose(seat, 1, choice, noon) catch _ { panic("refused") }
  }

  dealt
}

// A deal that suits `state_with`, after this edit to its mirrors.
fn dealt_with(round_limit: Size = 14, make_edit: fn(edit List<Mirror>)) -> Puzzle {
  var mirrors: List<Mirror> = [
    Mirror { seat: 0, start: at(2, 0), is_backward: false },
    Mirror { seat: 0, start: at(0, -2), is_backward: true },
    Mirror { seat: 1, start: at(-1, 1), is_backward: false },
  ]
  make_edit(edit mirrors)
  Puzzle(mirrors, 2, round_limit, noon)
}

test "a game starts with nothing played or chosen" {
  var dealt = dealt_with(_ => {})
  expect broken_by("ann", none, dealt) == ""
  var ended = copy dealt
  ended.call_off()
  expect broken_by("ann", none, ended).contains("starts with nothing")

  dealt.choose(1, 1, nudge(2, :up), noon)
  expect broken_by("ann", none, dealt).contains("starts with nothing")
}

test "a deal is what the lobby promised" {
  dealt = each(
    dealt_with(round_limit: 13, _ => {}),
    dealt_with(mirrors => mirrors[0].is_backward = true),
    dealt_with(mirrors => mirrors[1].is_backward = false),
    dealt_with(mirrors => mirrors[2].start = at(0, 0)),
    dealt_with(mirrors => mirrors[2].start = at(2, 2)),
  )
  expect broken_by("ann", none, dealt).contains("the lobby promised")
}

test "a deal can be won within its rounds" {
  expect broken_by("ann", none, dealt_with(mirrors => mirrors[2].start = at(2, 1)))
    .contains("can be won")
}

test "the mirrors stay as they were dealt" {
  expect broken_by("ann", small_puzzle(), small_puzzle(round_limit: 11)).contains("were dealt")
  expect broken_by("ann", small_puzzle(), deal.new_puzzle([2, 1], :gentle, deal.draw_rolls(), noon))
    .contains("were dealt")
  expect broken_by("ann", small_puzzle(), none).contains("were dealt")
}

test "past rounds never change" {
  played = chosen([(0, nudge(0, :up)), (1, nudge(2, :up))])
  rewritten = chosen([(0, nudge(0, :down)), (1, nudge(2, :up))])
  expect broken_by("ann", played, each(small_puzzle(), rewritten)).contains("past rounds")
}

test "a round is played from everyone's own choice" {
  anns = (0, nudge(0, :up))
  bos = (1, nudge(2, :up))
  not_bos = (1, nudge(2, :down))
  expect broken_by("bo", chosen([]), chosen([bos])) == ""
  expect broken_by("ann", chosen([bos]), chosen([bos, anns])) == ""

  rule = "everyone's own choice"
  expect broken_by(each("ann", "cy"), chosen([]), chosen([bos])).contains(rule)
  expect broken_by("ann", chosen([bos]), chosen([])).contains(rule)
  expect broken_by("ann", chosen([]), chosen([bos, anns])).contains(rule)
  expect broken_by("ann", chosen([bos]), chosen([not_bos, anns])).contains(rule)
}

test "a picture's time is when it appeared" {
  rule = "when it appeared"
  expect broken_by("ann", none, timed(dealt_with(_ => {}), each<Moment?>(none, noon - 1s)))
    .contains(rule)

  (waiting, played) =
    (chosen([(1, nudge(2, :up))]), chosen([(0, nudge(0, :up)), (1, nudge(2, :up))]))
  expect broken_by("ann", timed(waiting, noon - 1h), played) == ""
  expect broken_by("ann", timed(waiting, noon - 1h), timed(played, noon - 1h)).contains(rule)
  expect broken_by("bo", timed(small_puzzle(), noon - 1h), waiting).contains(rule)
}

test "only the host ends a game early, and then it stays ended" {
  var ended = small_puzzle()
  ended.call_off()
  expect broken_by("ann", small_puzzle(), ended) == ""
  expect broken_by("bo", small_puzzle(), ended).contains("only the host ends")
  expect broken_by("ann", ended, small_puzzle()).contains("finished games")
}

fn extended(take played: Puzzle, shown_limit: Int) -> Puzzle {
  played.add_rounds(shown_limit) catch _ { panic("refused") }
  played
}

test "only the host adds rounds, and none is taken away" {
  once = extended(small_puzzle(), 10)
  twice = extended(once, 14)
  expect broken_by("ann", small_puzzle(), once) == "" and broken_by("ann", once, twice) == ""

  rule = "only the host adds rounds"
  expect broken_by("bo", small_puzzle(), once).contains(rule)
  expect broken_by("ann", twice, each(copy once, small_puzzle())).contains(rule)
}

test "a game starts with no extra rounds, and a finished one gets none" {
  expect broken_by("ann", none, extended(dealt_with(round_limit: 10, _ => {}), 10))
    .contains("starts with nothing")

  nudges = [(0, nudge(0, :up)), (1, nudge(2, :up))]
  var revived = extended(small_puzzle(round_limit: 1), 1)
  for (seat, choice) in nudges { revived.choose(seat, 1, choice, noon) }
  expect broken_by("ann", chosen(nudges, round_limit: 1), revived).contains("finished games")
}

test "a game's seats match its puzzle" {
  expect broken_by("ann", none, deal.new_puzzle([1, 2], :gentle, deal.draw_rolls(), noon))
    .contains("seats match")
  expect broken_by("ann", none, dealt_with(mirrors => mirrors.reverse())).contains("seats match")
  expect not is_allowed("ann", current => current.games.put("1", Game {
    ..anns_game(),
    has_started: true,
  }))
}

// ## Sharing and pinning

fn switched(take played: Puzzle, seat: Int, is_on: Bool) -> Puzzle {
  played.set_sharing(seat, is_on) catch _ { panic("refused") }
  played
}

test "only a seat's player shares its nudges, and none is taken back" {
  unshared = chosen([(0, nudge(0, :up)), (1, nudge(2, :up))])
  on = switched(unshared, 1, true)
  off = switched(on, 1, false)
  expect broken_by("bo", unshared, on) == "" and broken_by("bo", on, off) == ""

  rule = "shares its nudges"
  expect broken_by("ann", unshared, each(copy on, copy off)).contains(rule)
  expect broken_by("ann", on, off).contains(rule)
  expect broken_by("bo", each(copy on, copy off), unshared).contains(rule)
}

test "a seat's switch goes off when its player goes" {
  on = switched(small_puzzle(), 1, true)
  (user_id, is_on) = (each("ann", "bo"), each(false, true))
  var after = state_with(switched(on, 1, is_on)), tx = saved_state.fake_tx(user_id, noon, 0)
  _ = after.games.update("1", saved => saved.remove_player("bo"))
  saved_state.run_rules(state_with(on), after, edit tx)
  expect (tx.broken_rule?.text() else "")
    == if is_on { "a seat's switch goes off when its player goes" } else { "" }
}

const bos_pin = Pin {
  mirror: 2,
  seat: 1,
  tag: Tag { after_round: 0, cell: at(1, 1) },
  is_backward: true,
}

fn pinned(take played: Puzzle, pin: Pin) -> Puzzle {
  played.pin(pin) catch _ { panic("refused") }
  played
}

// Like `broken_by`, when both players' notebooks have the guess that's in `bos_pin`.
fn broken_by_pinning(user_id: Str, was: Puzzle, now: Puzzle) -> Text {
  var before = state_with(was), tx = saved_state.fake_tx(user_id, noon, 0)
  notebook = Notebook { guesses: [Guess { mirror: 2, tag: bos_pin.tag, is_backward: true }] }
  for owner in ["ann", "bo"] { before.notebooks.put(("1", owner), Private(owner, notebook)) }
  var after = copy before
  after.puzzles.put("1", Private("1", now))
  saved_state.run_rules(before, after, edit tx)
  tx.broken_rule?.text() else ""
}

test "only a seat's player changes its pins, by copying their own guess" {
  (bare, with_pin) = (small_puzzle(), pinned(small_puzzle(), bos_pin))
  expect broken_by_pinning("bo", bare, with_pin) == ""
  expect broken_by_pinning("bo", with_pin, bare) == ""

  rule = "changes its pins"
  expect broken_by_pinning("ann", bare, with_pin).contains(rule)
  expect broken_by_pinning("ann", with_pin, bare).contains(rule)
  not_a_copy = each(
    Pin { ..bos_pin, is_backward: false },
    Pin { ..bos_pin, tag: Tag { after_round: 0, cell: at(0, 1) } },
  )
  expect broken_by_pinning("bo", bare, pinned(bare, not_a_copy)).contains(rule)
}

test "a game starts with nothing shared or pinned, and a finished one's switches stay as they are" {
  dealt = dealt_with(_ => {})
  expect broken_by("ann", none, each(switched(dealt, 0, true), pinned(dealt, bos_pin)))
    .contains("starts with nothing")

  var ended = small_puzzle(), ended_on = switched(small_puzzle(), 0, true)
  ended.call_off()
  ended_on.call_off()
  expect broken_by("ann", ended, ended_on).contains("finished games")
}

// ## Games that have started

// Returns the rule that's broken if `user_id` edits a game of Ann's that has started with these
// seats, or "" if none is.
fn broken_in_play(
  user_id: Str,
  seats: [Seat],
  is_over: Bool = false,
  make_edit: fn(edit Game),
) -> Text {
  var saved = Game { ..anns_game(), seats, has_started: true }
  var dealt = deal.new_puzzle(saved.mirror_counts(), saved.difficulty, deal.draw_rolls(), noon)
  if is_over {
    dealt.call_off() catch _ { panic("refused") }
  }

  var before = State {}
  before.games.insert("1", saved)
  before.puzzles.insert("1", Private("1", dealt))

  var after = copy before, tx = saved_state.fake_tx(user_id, noon, 0)
  make_edit(edit saved)
  after.games.put("1", saved)
  saved_state.run_rules(before, after, edit tx)
  tx.broken_rule?.text() else ""
}

fn held_by(user_id: Str) -> Seat { Seat { player_id: user_id } }
fn left_by(user_id: Str) -> Seat { Seat { player_id: none, former_ids: [user_id] } }

test "not even the host can change a game's settings once it has started" {
  seats = [held_by("ann"), held_by("bo")]
  expect broken_in_play("ann", seats, saved => saved.turn_out("bo", "LYRA")) == ""

  rule = "settings are fixed"
  expect broken_in_play("ann", seats, saved => saved.difficulty = :fiendish).contains(rule)
  expect broken_in_play("ann", seats, saved => saved.name = "Lyra").contains(rule)
}

test "not even the host can trade places once the game has started" {
  seats = [held_by("ann"), held_by("bo")]
  expect broken_in_play("ann", seats, saved => saved.seats.reverse()).contains("a seat remembers")
  expect broken_in_play("ann", seats, saved => {
    saved.seats = [
      Seat { ..left_by("ann"), player_id: "bo" },
      Seat { ..left_by("bo"), player_id: "ann" },
    ]
  }).contains("two seats")
}

test "someone who has left can come back only to their own seat" {
  seats = [held_by("ann"), left_by("bo"), left_by("cy")]
  expect broken_in_play("bo", seats, saved => saved.seats[1].player_id = "bo") == ""
  expect broken_in_play("di", seats, saved => saved.seats[2].player_id = "di") == ""
  expect broken_in_play("ann", seats, saved => saved.seats[1].former_ids = [])
    .contains("a seat remembers")
  expect broken_in_play("bo", seats, saved => saved.seats[1].former_ids = [])
    .contains("only the host")
  expect broken_in_play("bo", seats, saved => saved.seats[2].player_id = "bo").contains("two seats")
}

test "nobody leaves a seat without its remembering them, or holds two" {
  seats = [held_by("ann"), held_by("bo"), left_by("cy")]
  expect broken_in_play("bo", seats, saved => saved.seats[1] = left_by("bo")) == ""
  expect broken_in_play("ann", seats, saved => saved.seats[1].player_id = none)
    .contains("a seat remembers")
  expect broken_in_play("bo", seats, saved => saved.seats[1].player_id = none)
    .contains("only the host")
  user_id = each("ann", "bo")
  expect broken_in_play(user_id, seats, saved => saved.seats[2].player_id = user_id)
    .contains("two seats")
}

test "a player can't tie someone else to a seat, which would bar them from the others" {
  seats = [held_by("ann"), held_by("bo"), left_by("cy")]
  expect broken_in_play("bo", seats, saved => saved.seats[each(1, 2)].former_ids.push("di"))
    .contains("only the host")
}

test "the host can't leave" {
  expect broken_in_play("ann", [held_by("ann"), held_by("bo")], saved => saved.remove_player("ann"))
    .contains("the host has a seat")
}

test "a change of host is timed, and changes nothing else" {
  seats = [held_by("ann"), held_by("bo"), left_by("cy")]
  expect broken_in_play("ann", seats, saved => saved.make_host("bo", noon)) == ""

  rule = "a change of host is timed"
  expect broken_in_play("ann", seats, saved => saved.host_id = "bo").contains(rule)
  expect broken_in_play("ann", seats, saved => saved.make_host("bo", noon + 1s)).contains(rule)
  expect broken_in_play("ann", seats, saved => saved.make_host("ann", noon)).contains(rule)
  expect broken_in_play("ann", seats, saved => {
    saved.make_host("bo", noon)
    saved.remove_player("ann")
  }).contains(rule)
}

test "the role goes only to someone with a seat, and only while the game isn't over" {
  seats = [held_by("ann"), held_by("bo"), left_by("cy")]
  expect broken_in_play("ann", seats, saved => saved.make_host(each("cy", "di"), noon))
    .contains("the host has a seat")
  expect broken_in_play("ann", seats, is_over: true, saved => saved.make_host("bo", noon))
    .contains("a finished game's crew")
}

// Returns the rule that's broken if `user_id` makes `host_id` the host at noon, or "" if none is.
fn broken_by_new_host(
  user_id: Str,
  host_id: Str,
  played: Puzzle?,
  host_changed: Moment? = none,
) -> Text {
  var before = state_with(played)
  _ = before.games.update("1", saved => saved.host_changed = host_changed)
  var after = copy before, tx = saved_state.fake_tx(user_id, noon, 0)
  _ = after.games.update("1", saved => saved.make_host(host_id, noon))
  saved_state.run_rules(before, after, edit tx)
  tx.broken_rule?.text() else ""
}

test "the role is handed over, or taken by a player who has locked in and waited" {
  locked_in = chosen([(1, nudge(2, :up))])
  (in_time, too_recent) = (noon - 10m, noon - 10m + 1ms)
  waited = timed(locked_in, each<Moment?>(none, in_time))
  expect broken_by_new_host("bo", "bo", waited, host_changed: each<Moment?>(none, in_time)) == ""
  expect broken_by_new_host("ann", "bo", locked_in) == ""

  rule = "locked in and waited"
  expect broken_by_new_host("bo", "bo", timed(locked_in, too_recent)).contains(rule)
  expect broken_by_new_host("bo", "bo", waited, host_changed: too_recent).contains(rule)
  expect broken_by_new_host("bo", "bo", timed(small_puzzle(), in_time)).contains(rule)
  expect broken_by_new_host("bo", "bo", none).contains(rule)
  expect broken_by_new_host("bo", "cy", waited).contains(rule)
  expect broken_by_new_host("cy", "cy", waited).contains(rule)

  var ended = copy waited
  ended.call_off()
  expect broken_by_new_host("bo", "bo", ended).contains(rule)
}

test "the wait runs from the later of the picture and the change of host, if either has a time" {
  (in_time, too_recent) = (noon - 10m, noon - 10m + 1ms)
  expect anns_game().has_waited(each<Moment?>(none, in_time), noon)
  expect not anns_game().has_waited(each(too_recent, noon + 24h), noon)
  expect Game { ..anns_game(), host_changed: in_time }.has_waited(in_time, noon)
  expect not Game { ..anns_game(), host_changed: too_recent }.has_waited(
    each<Moment?>(none, in_time),
    noon,
  )
}

test "a finished game's crew stays as it is" {
  seats = [held_by("ann"), held_by("bo"), left_by("cy")]
  (user_id, is_over) = (each("ann", "bo", "cy", "di"), each(false, true))
  broken = broken_in_play(user_id, seats, is_over: is_over, saved => {
    if user_id is "ann" | "bo" { saved.remove_player("bo") } else { saved.add_player(user_id) }
  })

  expect broken == if is_over { "a finished game's crew stays as it is" } else { "" }
}
