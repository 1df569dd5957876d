// These tests break each rule in `State.rules` on purpose. The mutations never do, so nothing else
// would notice if a rule were weakened or removed.

import ./game { Seat }

fn anns_game() -> Game {
  Game {
    name: "Orion",
    code: "ORION",
    host_id: "ann",
    created: Moment.epoch(),
    seats: [Seat { player_id: "ann" }, Seat { player_id: "bo" }],
  }
}

// Returns whether the rules let `user_id` make this edit, starting from a State in which Ann hosts
// a game.
fn is_allowed(user_id: Str, role: Int = 0, make_edit: fn(edit State)) -> Bool {
  var before = State {}
  before.games.insert("1", anns_game())
  var after = copy before, tx = saved_state.fake_tx(user_id, Moment.epoch(), role)
  make_edit(edit after)
  saved_state.run_rules(before, after, edit tx)
  tx.broken_rule is none  // It's an Error, whose text() is the rule's message, or else its name.
}

test "only staff can set someone else's name" {
  expect is_allowed("ann", current => current.names.put("ann", "Ann"))
  expect not is_allowed("bo", current => current.names.put("ann", "Ann"))
  expect is_allowed("bo", Role.staff.rank(), current => current.names.put("ann", "Ann"))
}

test "nobody hosts a game in someone else's name" {
  another = Game { ..anns_game(), code: "LYRA", seats: [Seat { player_id: "ann" }] }
  expect is_allowed("ann", current => current.games.put("2", another))
  expect not is_allowed("ann", current => current.games.put("2", Game { ..another, host_id: "bo" }))
}

test "nobody is put in a game by someone else" {
  var with_cy = anns_game()
  with_cy.add_player("cy")
  expect is_allowed("cy", current => current.games.put("1", with_cy))
  expect not is_allowed(each("ann", "bo"), current => current.games.put("1", with_cy))
}

test "only the host can change a game, apart from one's own seat" {
  var without_bo = anns_game()
  without_bo.remove_player("bo")
  expect is_allowed(each("ann", "bo"), current => current.games.put("1", without_bo))
  expect not is_allowed("cy", current => current.games.put("1", without_bo))
  expect not is_allowed("bo", current => current.games.put("1", Game { ..anns_game(), code: "X" }))
  expect not is_allowed("bo", current => current.games.remove("1"))
}
