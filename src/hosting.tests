import tasks
import test_tabs { BrowserTab, css, wait }
import server/scenarios { TestClient, kill, start }
import ./account { joined }
import ./crew
import ./main { play }
import ./nudges
import ./puzzle { nudge }
import ./games
import ./set_up {
  code_of, game_for_three, game_for_two, gather, id_in_seat, names_in, play_round, progress_of,
}

// The names that the crew list marks as the host.
fn marked_hosts(tab: BrowserTab) -> List<Text> {
  tab.texts(css("[aria-label=Crew] b:has(+ small)"))
}

test "the host hands over mid-game, and is then a player like any other" with scenarios, test_tabs {
  play(() => {
    (ann, bo, cy, id) = game_for_three()
    for round in 1..=2 { play_round([copy ann, copy bo, copy cy], id, round) }
    ann.send(Server.nudges.choose(id, 3, 1, :left))
    tabs = [ann.open_tab("/games/{id}"), bo.open_tab("/games/{id}"), cy.open_tab("/games/{id}")]
    expect marked_hosts(tabs[2]) == ["ann"] and not tabs[2].is_visible("Make bo the host")

    tabs[0].click("Make bo the host")
    tabs[0].click("Make host")
    wait(1s)
    for tab in tabs {
      expect marked_hosts(tab) == ["bo"] and tab.is_visible("Host")
    }

    expect tabs[0].is_visible("You chose B left. Waiting for bo and cy.")
    expect ann.send(Server.nudges.call_off(id)) fails e and e.kind is :forbidden
    expect ann.send(Server.crew.remove(id, id_in_seat(ann, id, 2))) fails e and e.kind is :forbidden

    tabs[0].click("Leave game")
    tabs[0].click("Leave")
    di = joined("di")
    _ = di.send(Server.crew.join(code_of(bo, id)))
    bo.send(Server.nudges.choose(id, 3, 2, :up))
    cy.send(Server.nudges.choose(id, 3, 4, :up))
    expect progress_of(di, id).my_nudges == [nudge(0, :up), nudge(0, :up), nudge(1, :left)]

    bo.send(Server.nudges.call_off(id))
    expect bo.send(Server.hosting.hand_over(id, id_in_seat(bo, id, 2))) fails e
      and e.message == "This game is over."
    wait(1s)
    expect tabs[2].is_visible("Ended early") and marked_hosts(tabs[2]) == ["bo"]
  })
}

test "a lobby that's handed over waits for its new host" with scenarios, test_tabs {
  play(() => {
    (ann, bo) = (joined("ann"), joined("bo"))
    id = gather("Orion", ann, [copy bo])
    (anns, bos) = (ann.open_tab("/games/{id}"), bo.open_tab("/games/{id}"))
    anns.click("Make bo the host")
    anns.click("Make host")
    wait(1s)
    expect anns.is_visible("You're in. Waiting for bo to start the game.")
    expect marked_hosts(anns) == ["bo"] and marked_hosts(bos) == ["bo"]

    bos.click("Remove ann")
    bos.click("Remove")
    expect names_in(bo, id) == ["bo"] and bos.is_visible("Practice alone")
  })
}

test "only the host hands over, and only to another player who has a seat" with scenarios {
  play(() => {
    (ann, bo, cy, id) = game_for_three()
    ids = List.filled_by(3, seat => id_in_seat(ann, id, seat))
    cy.send(Server.crew.leave(id))
    expect bo.send(Server.hosting.hand_over(id, ids[1])) fails e and e.kind is :forbidden
    expect cy.send(Server.hosting.hand_over(id, ids[1])) fails e and e.kind is :not_found
    expect ann.send(Server.hosting.hand_over(id, ids[0])) fails e and e.message.contains("already")
    expect ann.send(Server.hosting.hand_over(id, ids[2])) fails e and e.message.contains("has left")
  })
}

test "a player who leaves as they're made the host either stays or isn't the host" with scenarios {
  play(() => {
    (ann, bo, id) = game_for_two()
    bo_id = id_in_seat(ann, id, 1)
    simulate(only: [], () => {
      (handed, left) = tasks.all(
        () => ann.post_call(Server.hosting.hand_over(id, bo_id)),
        () => bo.post_call(Server.crew.leave(id)),
      )
      expect (handed.status(), left.status()) is (200, 403) | (400, 200)
      hosts = ann.send(Server.games.show(id)).crew.filter(mate => mate.is_host)
      expect hosts.map(mate => mate.name) == [if handed.status() == 200 { "bo" } else { "ann" }]
    })
  })
}

// ## Taking over

// Waits until this long after `began`, which is from `scenarios.now`.
fn wait_until(began: Int, after: Duration) {
  wait(after - Duration.from_ms(scenarios.now() - began))
}

fn is_too_soon(player: TestClient, id: Str) -> Bool {
  player.post_call(Server.hosting.take_over(id)).contains("stayed the same for 10 minutes")
}

test "a player who has locked in takes over 10 minutes after the picture, even across a restart"
    with scenarios, test_tabs {
  set_time_limit(2m)
  play(() => {
    (ann, bo, cy, id) = game_for_three()
    di = joined("di")
    wait(7m)
    play_round([copy ann, copy bo, copy cy], id, 1)
    pictured = scenarios.now()
    bo.send(Server.nudges.choose(id, 2, 2, :up))
    tab = bo.open_tab("/games/{id}")
    wait_until(pictured, 5m)
    kill()
    start([])

    wait_until(pictured, 9m + 59s)
    expect is_too_soon(bo, id) and not tab.is_visible("Take over as host")
    wait_until(pictured, 10m)
    expect bo.send(Server.hosting.can_take_over(id))
    expect cy.send(Server.hosting.take_over(id)) fails e
      and e.message == "Lock in your nudge first."
    expect di.send(Server.hosting.take_over(id)) fails e and e.kind is :not_found

    wait(3s)
    tab.click("Take over as host")
    expect marked_hosts(tab) == ["bo"] and not tab.is_visible("Take over as host")
    tab.click("Remove ann")
    tab.click("Remove")
    _ = di.send(Server.crew.join(code_of(bo, id)))
    di.send(Server.nudges.choose(id, 2, 0, :up))
    cy.send(Server.nudges.choose(id, 2, 4, :up))
    wait(1s)
    expect tab.is_visible("You nudged C up") and tab.is_visible("After round 2")
  })
}

test "when two take over at once, one does, and the other waits 10 minutes more" with scenarios {
  set_time_limit(2m)
  play(() => {
    (ann, bo, cy, id) = game_for_three()
    rivals = [bo, cy]
    for i, rival in rivals { rival.send(Server.nudges.choose(id, 1, 2 + i * 2, :up)) }
    scenarios.wait(10m)
    simulate(only: [], () => {
      replies = tasks.map_index(2, i => rivals[i].post_call(Server.hosting.take_over(id)))
      expect replies.map(reply => reply.status()).sorted() == [200, 400]
      (winner, loser) = if replies[0].status() == 200 { (0, 1) } else { (1, 0) }
      expect ann.send(Server.games.show(id)).crew.map(mate => mate.is_host)
        == [false, winner == 0, winner == 1]

      scenarios.wait(9m + 59s)
      expect is_too_soon(rivals[loser], id)
      scenarios.wait(1s)
      rivals[loser].send(Server.hosting.take_over(id))
      expect rivals[loser].send(Server.games.show(id)).is_host
    })
  })
}

test "nobody takes over a lobby or a finished game, however long they wait" with scenarios {
  play(() => {
    (ann, bo, finished) = game_for_two()
    bo.send(Server.nudges.choose(finished, 1, 2, :up))
    ann.send(Server.nudges.call_off(finished))
    lobby = gather("Lyra", ann, [copy bo])
    scenarios.wait(24h)
    expect bo.send(Server.hosting.take_over(lobby)) fails e
      and e.message == "This game hasn't started yet."
    expect bo.send(Server.hosting.take_over(finished)) fails e and e.message == "This game is over."
  })
}
