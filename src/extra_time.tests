import tasks
import server/scenarios { TestClient, stored_rows, wait }
import ./account { joined }
import ./crew
import ./deal { Dice, LoadedDice }
import ./games
import ./hosting
import ./known_game { KnownGame, play_known_game }
import ./main { play }
import ./notes
import ./nudges
import ./puzzle { Outcome, Progress, nudge }
import ./set_up { code_of, game_for_two, gather, progress_of }

with Dice = LoadedDice()

// The number of rounds, and how many of them are extra.
fn rounds_of(player: TestClient, id: Str) -> (Int, Int) {
  progress = progress_of(player, id)
  (progress.round_limit, progress.extra_rounds)
}

test "adding rounds changes nothing else that a player is told" with scenarios {
  play_known_game(known => {
    known.share(known.bo)
    known.play_round(1)
    known.pin(known.bo, 2, 1, -2, 1, is_backward: true)
    known.bo.send(Server.notes.add(known.id, "C is backward"))
    known.choose(2, [0, 1])
    before = known.crew().map(player => progress_of(player, known.id))
    notebook = known.bo.send(Server.notes.mine(known.id))

    known.press_add(14)
    expect known.crew().map(player => progress_of(player, known.id))
      == before.map(was => Progress { ..was, round_limit: 18, extra_rounds: 4 })
    expect known.bo.send(Server.notes.mine(known.id)) == notebook
  })
}

test "a press is refused if it's out of date, or the game has 8 extra rounds" with scenarios {
  play_known_game(known => {
    known.press_add(14)
    for shown in [14, 22, 0, -1] {
      expect known.press_add(shown) fails e and e.message.contains("just been added")
    }

    expect rounds_of(known.bo, known.id) == (18, 4)
    known.press_add(18)
    expect known.press_add(22) fails e and e.message.contains("all the extra rounds")
    expect rounds_of(known.bo, known.id) == (22, 8)
  })
}

test "no rounds are added in the lobby, or by anyone but the host" with scenarios {
  play_known_game(known => {
    KnownGame { ann, bo, cy: _, id } = known
    (lobby, di) = (gather("Lyra", ann, [copy bo]), joined("di"))
    known.play_round(1)
    _ = di.send(Server.crew.invitation(code_of(ann, id)))
    saved = stored_rows("games") + stored_rows("puzzles")

    expect ann.send(Server.extra_time.add_rounds(lobby, 14)) fails e
      and e.message == "This game hasn't started yet."
    expect bo.send(Server.extra_time.add_rounds(id, 14)) fails e and e.kind is :forbidden
    expect di.send(Server.extra_time.add_rounds(id, 14)) fails e and e.kind is :not_found
    expect stored_rows("games") + stored_rows("puzzles") == saved
  })
}

test "a finished game stays finished" with scenarios {
  outcome = each(Outcome.aligned, :out_of_rounds, :called_off)
  play_known_game(known => {
    match outcome {
      :aligned => for round in 1..=4 { known.play_to_win_in(4, round) }
      :out_of_rounds => known.dawdle(1, 14)
      else => known.ann.send(Server.nudges.call_off(known.id))
    }

    expect known.press_add(14) fails e and e.message == "This game is over."
    expect progress_of(known.bo, known.id).outcome == outcome
    expect rounds_of(known.bo, known.id) == (14, 0)
  })
}

test "adding rounds doesn't restart the wait to take over" with scenarios {
  play_known_game(known => {
    known.play_round(1)
    known.choose(2, [1])
    wait(9m)
    known.press_add(14)
    expect not known.bo.send(Server.hosting.can_take_over(known.id))
    wait(1m)
    known.bo.send(Server.hosting.take_over(known.id))
    expect known.bo.send(Server.games.show(known.id)).is_host
  })
}

test "of three presses at once, one adds rounds" with scenarios {
  play(() => {
    (ann, bo, id) = game_for_two()
    simulate(only: [], () => {
      replies = tasks.map_index(3, _ => ann.post_call(Server.extra_time.add_rounds(id, 14)))
      expect replies.map(reply => reply.status()).sorted() == [200, 400, 400]
      expect rounds_of(bo, id) == (18, 4)
    })
  })
}

test "a press as the last choice comes in either keeps the game going or is refused"
    with scenarios {
  set_time_limit(2m)
  play_known_game(known => {
    KnownGame { ann, bo, cy, id } = known
    known.dawdle(1, 13)
    ann.send(Server.nudges.choose(id, 14, 0, :down))
    bo.send(Server.nudges.choose(id, 14, 2, :down))
    simulate(only: [], () => {
      (added, chosen) = tasks.all(
        () => ann.post_call(Server.extra_time.add_rounds(id, 14)),
        () => cy.post_call(Server.nudges.choose(id, 14, 3, :down)),
      )
      now = progress_of(bo, id)
      expect chosen.status() == 200 and now.pictures.size == 15
      expect (added.status(), now.round_limit, now.outcome) is (200, 18, :under_way)
        | (400, 14, :out_of_rounds)
    })
  })
}
