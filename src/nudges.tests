import tasks
import server/scenarios { Reply, TestClient, kill, power_loss, start }
import ./account { joined }
import ./crew
import ./lobby
import ./main { play }
import ./puzzle { Progress, nudge }
import ./set_up { begin, code_of, game_for_three, game_for_two, gather, id_in_seat, progress_of }

// Everyone nudges their first mirror up in the first round, at the same time.
fn choose_together(crew: [TestClient], id: Str) -> List<Reply> {
  tasks.map_index(
    crew.size,
    seat => crew[seat].post_call(Server.nudges.choose(id, 1, seat * 2, :up)),
  )
}

test "the picture changes only after everyone has chosen, even across a restart" with scenarios {
  play(() => {
    (ann, bo, id) = game_for_two()
    first = progress_of(ann, id).pictures
    expect first.size == 1 and first[0].spots.sum(spot => spot.count) == 4

    ann.send(Server.nudges.choose(id, 1, 1, :up))
    kill()
    start([])
    waiting = progress_of(bo, id)
    expect waiting.pictures == first and waiting.has_chosen == [true, false]

    bo.send(Server.nudges.choose(id, 1, 2, :left))
    after = progress_of(ann, id)
    expect after.pictures.size == 2 and after.pictures[0] == first[0]
    expect after.my_nudges == [nudge(1, :up)] and after.my_choice is none
    expect progress_of(bo, id).pictures == after.pictures
  })
}

test "nobody nudges another's mirror, and a stranger nudges nothing" with scenarios {
  play(() => {
    (ann, _, id) = game_for_two()
    for mirror in [2, 3, 4, -1] {
      expect ann.send(Server.nudges.choose(id, 1, mirror, :up)) fails e
        and e.message == "You can nudge only your own mirrors."
    }

    expect joined("cy").send(Server.nudges.choose(id, 1, 0, :up)) fails e and e.kind is :not_found
    expect progress_of(ann, id).has_chosen == [false, false]
  })
}

test "a choice from an out-of-date screen isn't played in the next round" with scenarios {
  play(() => {
    (ann, bo, id) = game_for_two()
    ann.send(Server.nudges.choose(id, 1, 0, :up))
    bo.send(Server.nudges.choose(id, 1, 2, :up))
    expect ann.send(Server.nudges.choose(id, 1, 0, :down)) fails e
      and e.message.contains("another round")
    expect ann.send(Server.nudges.take_back(id, 1)) fails e and e.message.contains("another round")
    expect progress_of(ann, id).has_chosen == [false, false]
  })
}

test "when everyone chooses at once, exactly one round is played" with scenarios {
  play(() => {
    (ann, bo, cy, id) = game_for_three()
    crew = [ann, bo, cy]
    simulate(only: [], () => {
      expect choose_together(crew, id).all(reply => reply.status() == 200)
      for seat, player in crew {
        expect progress_of(player, id).my_nudges == [nudge(seat * 2, :up)]
      }
    })
  })
}

test "taking back a choice as the last one comes in either stops the round or is refused"
    with scenarios {
  play(() => {
    (ann, bo, id) = game_for_two()
    ann.send(Server.nudges.choose(id, 1, 0, :up))
    simulate(only: [], () => {
      (taken_back, _) = tasks.all(
        () => ann.post_call(Server.nudges.take_back(id, 1)),
        () => bo.post_call(Server.nudges.choose(id, 1, 2, :up)),
      )
      now = progress_of(ann, id)
      was_in_time = taken_back.status() == 200
      expect now.pictures.size == if was_in_time { 1 } else { 2 }
      expect now.has_chosen == [false, was_in_time]
    })
  })
}

test "nothing is played before the start, and nothing is set up after it" with scenarios {
  play(() => {
    (ann, bo) = (joined("ann"), joined("bo"))
    id = gather("Orion", ann, [copy bo])
    expect ann.send(Server.nudges.choose(id, 1, 0, :up)) fails e
      and e.message == "This game hasn't started yet."

    begin(ann, id)
    too_late = "This game has already started."
    expect begin(ann, id) fails e and e.message == too_late
    expect ann.send(Server.lobby.set_difficulty(id, :tricky)) fails e and e.message == too_late
    expect ann.send(Server.lobby.give_mirrors(id, id_in_seat(ann, id, 1), 3)) fails e
      and e.message == too_late
    expect ann.send(Server.lobby.cancel(id)) fails e and e.message == too_late
    expect joined("cy").send(Server.crew.join(code_of(ann, id))) fails e
      and e.message.starts_with("This game has already started")
  })
}

test "whatever fails, a round is played once, from the choices that were made" with scenarios {
  set_time_limit(5m)
  play(() => {
    (ann, bo, id) = game_for_two()
    crew = [ann.with_header("idempotency-key", "a"), bo.with_header("idempotency-key", "b")]
    simulate(() => { _ = choose_together(crew, id) })

    // The calls may have been cut off, so the pages send them again with the same keys.
    expect choose_together(crew, id).all(reply => reply.status() == 200)
    power_loss()
    start([])
    expect progress_of(ann, id).my_nudges == [nudge(0, :up)]
    expect progress_of(bo, id).my_nudges == [nudge(2, :up)]
    expect progress_of(bo, id).has_chosen == [false, false]
  })
}
