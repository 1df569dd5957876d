import calls { Seen }
import server/access_test { Customer }
import server/request_search
import server/scenarios { TestClient, anonymous, wait }
import server/two_worlds
import ./account { joined, signed_in }
import ./crew
import ./extra_time
import ./hosting
import ./lobby
import ./main { play }
import ./people { invited }
import ./pooling
import ./privacy { pry }
import ./rematch
import ./set_up { begin, code_of, gather, id_in_seat, tag_a_spot }
import ./talk
import ./notes
import ./nudges

// This fails if a user can see or change what's another's, or use what's only for staff. It finds
// each export by itself.
test "each route keeps users apart" with scenarios {
  set_time_limit(5m)
  access_test.run(play, set_up_users, [
    :shared("/_calls/account/join"),
    :shared("/_calls/reset/*"),
    :shared_input("/_calls/crew/invitation", "code"),
    :shared_input("/_calls/crew/join", "code"),
    :grants_access("/_calls/crew/join"),
  ])
}

test "no request breaks a rule, or makes the server panic" (seed: request_search.Seed)
    with scenarios {
  set_time_limit(10m)
  request_search.run(play, seed, set_up_users)
}

// The first test lets a `:shared` route send anything. This one plays a scene twice, changing only
// a secret, and fails if any route then sends an outsider something different.
test "only staff can tell what a member's email address is" with scenarios {
  set_time_limit(5m)
  two_worlds.run(play, worlds => {
    (admin, (bo, _)) = (signed_in("admin"), invited("bo"))
    _ = worlds.secretly_either(
      owner: admin,
      outsiders: [copy bo, anonymous()],
      () => admin.post_call(Server.people.invite("Ann", "ann@example.com", :member)),
      () => admin.post_call(Server.people.invite("Ann", "amy@example.com", :member)),
    )

    id = gather("Orion", bo, [copy admin])
    begin(bo, id)
    pry([copy bo, anonymous()], bo, id)
  })
}

// List what a lower role may use after `except`, so that a route that's added later is refused too.
const only_for_admins = """
  /_calls/people/* except /_calls/people/list /_calls/people/invite /_calls/people/withdraw
  /_calls/people/set_disabled
  """

// This is called for each of two users, on one server. If the test can't make an export work, it
// prints a line to add here, and a release waits for that.
fn set_up_users(name: Str) -> Customer {
  (user, signed_out, admin) = (joined(name), joined("old-{name}"), signed_in("admin"))
  expect signed_out.post("/_calls/sign_out", "").status() == 204
  ((clerk, _), (leaver, leaver_id)) =
    (invited("clerk-{name}", :staff), invited("left-{name}", :staff))
  friend = joined("friend-{name}")
  started = gather("{name}'s game", user, [copy friend, copy leaver])
  begin(user, started)
  user.send(Server.nudges.choose(started, 1, 0, :up))
  user.send(Server.extra_time.add_rounds(started, 14))
  tag_a_spot(user, started)
  user.send(Server.pooling.set_sharing(started, true))
  user.send(Server.pooling.unpin(started, 0))
  user.send(Server.pooling.pin(started, Seen.of(user.send(Server.notes.mine(started)).guesses[0])))
  user.send(Server.notes.add(started, "{name}'s note"))
  user.send(Server.talk.say(started, "{name}'s message"))
  finished = gather("{name}'s other game", user, [copy friend, copy leaver])
  begin(user, finished)
  user.send(Server.nudges.call_off(finished))
  for player in [copy user, copy friend] { _ = player.send(Server.rematch.play_again(finished)) }
  _ = user.send(Server.notes.mine(started))
  play_other_games(name, user, friend)
  Customer {
    people: [user, friend],
    staff: [copy admin, copy clerk],  // They may see every user's data.
    staff_only: ["/_calls/people/*"],
    refused: [(signed_out, "/_calls/account/my_name"), (clerk, only_for_admins)],
    leavers: [(leaver, admin.new_call(Server.people.set_disabled(leaver_id, true)))],
  }
}

// The search doesn't manage to replay the start of a game with friends, so one game is solo. The
// other gets as far as a second round, a player who has left and come back, and new hosts.
fn play_other_games(name: Str, user: TestClient, friend: TestClient) {
  solo = gather("{name}'s solo game", user, [])
  user.send(Server.lobby.give_mirrors(solo, id_in_seat(user, solo, 0), 1))
  begin(user, solo)
  user.send(Server.notes.add(solo, "{name}'s mistake"))
  user.send(Server.notes.delete(solo, 0))
  user.send(Server.nudges.call_off(solo))

  pair = gather("{name}'s game for two", user, [copy friend])
  begin(user, pair)
  user.send(Server.nudges.choose(pair, 1, 0, :up))
  friend.send(Server.nudges.choose(pair, 1, 2, :up))
  friend.send(Server.pooling.set_sharing(pair, true))
  friend.send(Server.crew.leave(pair))
  user.send(Server.crew.new_code(pair))
  _ = friend.send(Server.crew.join(code_of(user, pair)))
  user.send(Server.hosting.hand_over(pair, id_in_seat(user, pair, 1)))
  user.send(Server.nudges.choose(pair, 2, 0, :up))
  wait(10m)
  user.send(Server.hosting.take_over(pair))
}
