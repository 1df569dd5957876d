// Each of these plays a scene twice on the real server, changing only a secret, and fails if any
// route then sends an outsider something different. They cover what privacy.stet's proofs don't:
// the accounts' routes, and all that the server does around an export.
import calls { Seen }
import server/scenarios { Reply, TestClient, anonymous, stored_rows, wait }
import server/two_worlds
import ../share/guess { Guess, Tag }
import ./account { joined, signed_in }
import ./crew
import ./deal { Dice, DiceFirst, LoadedDice }
import ./extra_time
import ./hosting
import ./lobby
import ./main { play, play_with }
import ./nudges
import ./people { invited }
import ./pooling
import ./puzzle { at }
import ./rematch
import ./set_up {
  begin, code_of, game_for_three, game_for_two, gather, id_in_seat, progress_of, tag_and_pin,
}

// `two_worlds` needs to see these mutations work before it can aim them at the secret. So the host
// sends each in some other games, and every outsider then sends it to the secret's game.
pub fn pry(outsiders: [TestClient], host: TestClient, id: Str) {
  play_other_games(host)
  (player_id, picture) = (id_in_seat(host, id, 1), copy progress_of(host, id).pictures[0])
  for outsider in outsiders {
    for mirror in 0..6 {
      for spot in picture.spots {
        _ = outsider.post_call(Server.guesses.tag(id, mirror, 0, spot.cell.x, spot.cell.y))
      }

      tag = Tag { after_round: 0, cell: picture.spots[picture.spots.size - 1].cell }
      _ = outsider.post_call(Server.pooling.unpin(id, mirror))
      _ = outsider.post_call(Server.pooling.pin(id, Seen.of(Guess { mirror, tag })))
    }

    _ = outsider.post_call(Server.pooling.set_sharing(id, true))
    _ = outsider.post_call(Server.extra_time.add_rounds(id, 14))
    _ = outsider.post_call(Server.lobby.give_mirrors(id, player_id, 1))
    _ = outsider.post_call(Server.hosting.take_over(id))
    _ = outsider.post_call(Server.rematch.play_again(id))
  }
}

fn play_other_games(host: TestClient) {
  (friend, friend_id) = invited("di")
  played = gather("Lyra", host, [copy friend])
  host.send(Server.lobby.give_mirrors(played, friend_id, 1))
  host.send(Server.lobby.set_difficulty(played, :tricky))
  begin(host, played)
  host.send(Server.nudges.choose(played, 1, 0, :up))
  host.send(Server.pooling.set_sharing(played, true))
  lit = progress_of(host, played).pictures[0].spots[0].cell
  tag_and_pin(host, played, 0, Tag { after_round: 0, cell: lit }, false)
  host.send(Server.pooling.unpin(played, 0))
  host.send(Server.extra_time.add_rounds(played, 14))
  host.send(Server.crew.new_code(played))
  host.send(Server.hosting.hand_over(played, friend_id))
  wait(10m)
  host.send(Server.hosting.take_over(played))
  host.send(Server.nudges.take_back(played, 1))
  host.send(Server.crew.remove(played, friend_id))
  host.send(Server.nudges.call_off(played))
  host.send(Server.lobby.cancel(host.send(Server.rematch.play_again(played))))
}

test "nobody can tell which spot is whose, or which mirrors are backward"
    with scenarios, Dice = LoadedDice() {
  set_time_limit(5m)
  two_worlds.run(
    scene => play_with(DiceFirst {}, scene),
    worlds => {
      (ann, bo, cy) = (joined("ann"), joined("bo"), joined("cy"))
      id = gather("Orion", ann, [copy bo, copy cy])
      outsiders = [copy ann, copy bo, signed_in("admin")]

      // These have the same picture, but no spot has the same owner in both, and other mirrors are
      // backward.
      _ = worlds.secretly_either(
        owner: cy,
        outsiders: outsiders,
        () => {
          Dice.load([0, 1, 2, 2, 3, 4], backward: [1, 3])
          begin_and_peek(ann, cy, id)
        },
        () => {
          Dice.load([4, 3, 0, 1, 2, 2], backward: [0, 4])
          begin_and_peek(ann, cy, id)
        },
      )

      pry(outsiders, ann, id)
    },
  )
}

// Someone has to be in on a secret, which shows that the worlds do differ. So this player reads the
// start of the deal from the server's disk, and makes a note of it.
fn begin_and_peek(host: TestClient, cheat: TestClient, id: Str) -> Reply {
  begin(host, id)
  cheat.post_call(Server.notes.add(id, stored_rows("puzzles")[0].value.first_bytes(300)))
}

test "nobody can tell what another player has chosen, not even the host" with scenarios {
  set_time_limit(5m)
  two_worlds.run(play, worlds => {
    (ann, bo, _, id) = game_for_three()
    outsiders = [copy ann, signed_in("admin")]
    _ = worlds.secretly_either(
      owner: bo,
      outsiders: outsiders,
      () => bo.post_call(Server.nudges.choose(id, 1, 2, :up)),
      () => bo.post_call(Server.nudges.choose(id, 1, 3, :left)),
    )

    pry(outsiders, ann, id)
  })
}

test "nobody can tell what another player nudged in a round that has been played"
    with scenarios, Dice = LoadedDice() {
  set_time_limit(5m)
  two_worlds.run(
    scene => play_with(DiceFirst {}, scene),
    worlds => {
      (ann, bo, cy) = (joined("ann"), joined("bo"), joined("cy"))
      id = gather("Orion", ann, [copy bo, copy cy])
      Dice.load([0, 1, 2, 2, 3, 4], backward: [1, 3])
      begin(ann, id)
      outsiders = [copy ann, copy cy, signed_in("admin")]

      // C and D share a cell and D is backward, so either of these moves a spot up from there.
      _ = worlds.secretly_either(
        owner: bo,
        outsiders: outsiders,
        () => bo.post_call(Server.nudges.choose(id, 1, 2, :up)),
        () => bo.post_call(Server.nudges.choose(id, 1, 3, :down)),
      )

      ann.send(Server.nudges.choose(id, 1, 0, :left))
      cy.send(Server.nudges.choose(id, 1, 4, :right))
      expect progress_of(ann, id).pictures.size == 2
      pry(outsiders, ann, id)
    },
  )
}

test "a pin and a switch show nothing of a choice, nor of a nudge that's played once it's off"
    with scenarios, Dice = LoadedDice() {
  set_time_limit(10m)
  is_played = each(false, true)
  two_worlds.run(
    scene => play_with(DiceFirst {}, scene),
    worlds => {
      (ann, bo) = (joined("ann"), joined("bo"))
      id = gather("Orion", ann, [copy bo])
      Dice.load([0, 1, 2, 2], backward: [3])
      begin(ann, id)
      bo.send(Server.pooling.set_sharing(id, true))
      tag_and_pin(bo, id, 2, Tag { after_round: 0, cell: at(-2, 0) }, false)
      _ = worlds.secretly_either(
        owner: bo,
        outsiders: [copy ann],
        () => bo.post_call(Server.nudges.choose(id, 1, 2, :up)),
        () => bo.post_call(Server.nudges.choose(id, 1, 3, :down)),
      )

      if is_played {
        bo.send(Server.pooling.set_sharing(id, false))
        ann.send(Server.nudges.choose(id, 1, 0, :left))
      }

      pry([copy ann], ann, id)
    },
  )
}

test "nobody can tell that another player has written a note" with scenarios {
  set_time_limit(5m)
  two_worlds.run(play, worlds => {
    (ann, bo, id) = game_for_two()
    outsiders = [copy ann, signed_in("admin")]
    _ = worlds.secretly(
      owner: bo,
      outsiders: outsiders,
      () => bo.post_call(Server.notes.add(id, "C is backward")),
    )

    pry(outsiders, ann, id)
  })
}

// Bo writes a note, tags a spot and guesses that a mirror is backward.
fn fill_notebook(bo: TestClient, id: Str) -> Reply {
  lit = progress_of(bo, id).pictures[0].spots[0].cell
  bo.send(Server.guesses.tag(id, 2, 0, lit.x, lit.y))
  bo.send(Server.guesses.set_backward(id, 3, true))
  bo.post_call(Server.notes.add(id, "D is backward"))
}

type Sequel = play_on | game_over | substitute

test "nobody can tell what's in another's notebook, even after the game or from the same seat"
    with scenarios {
  set_time_limit(15m)
  sequel = each(Sequel.play_on, :game_over, :substitute)
  two_worlds.run(play, worlds => {
    (ann, bo, id) = game_for_two()
    (cy, code) = (joined("cy"), code_of(ann, id))
    outsiders = [copy ann, copy cy, signed_in("admin")]
    _ = worlds.secretly(owner: bo, outsiders: outsiders, () => fill_notebook(bo, id))
    match sequel {
      :play_on => {}
      :game_over => ann.send(Server.nudges.call_off(id))
      :substitute => {
        bo.send(Server.crew.leave(id))
        _ = cy.send(Server.crew.join(code))
        _ = cy.send(Server.notes.mine(id))
        cy.send(Server.crew.leave(id))
        _ = bo.send(Server.crew.join(code))
      }
    }

    pry(outsiders, ann, id)
  })
}
