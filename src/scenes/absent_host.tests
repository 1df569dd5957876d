// People stop playing without a word, and the host is no exception.
import test_tabs { wait }
import server/scenarios
import ../account { joined }
import ../crew { gather }
import ../lobby { begin }
import ../main { play }
import ../nudges

test "when the host goes away, another player can open her seat" with scenarios, test_tabs {
  play(() => {
    (ann, bo, cy) = (joined("ann"), joined("bo"), joined("cy"))
    id = gather("Orion", ann, [copy bo, copy cy])
    begin(ann, id)
    bo.send(Server.nudges.choose(id, 1, 2, :up))
    tab = bo.open_tab("/games/{id}")
    wait(11m)
    tab.click("Take over as host")
    tab.click("Remove ann")
    tab.click("Remove")
    expect tab.is_visible("You chose C up. Waiting for a substitute and cy.")
  })
}

test "whoever is left at their screen can bring a game to its end" with scenarios, test_tabs {
  set_time_limit(5m)
  (stayer, rounds_played, has_next_chosen) = (each(0..3), each(0, 1), each(false, true))
  play(() => {
    crew = [joined("ann"), joined("bo"), joined("cy")]
    id = gather("Orion", crew[0], crew[1..])
    begin(crew[0], id)
    for round in 1..=rounds_played {
      for seat, player in crew { player.send(Server.nudges.choose(id, round, seat * 2, :up)) }
    }

    next = (stayer + 1) % 3
    if has_next_chosen {
      crew[next].send(Server.nudges.choose(id, rounds_played + 1, next * 2, :up))
    }

    wait(1h)
    tab = crew[stayer].open_tab("/games/{id}")
    for key in ["w", "shift+enter"] { tab.press(key) }
    if not tab.is_visible("End game") { tab.click("Take over as host") }
    tab.click("End game")
    tab.click("End it")
    expect tab.is_visible("Ended early")
  })
}
