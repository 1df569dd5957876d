// People wait for their turn in another tab, where all that they see of the game is its title.
import test_tabs { becomes_true, wait }
import server/scenarios { kill, start }
import ../account { joined }
import ../main { play }
import ../nudges
import ../set_up { begin, game_for_three, gather }

test "a hidden tab says when it's my move" with scenarios, test_tabs {
  play(() => {
    (ann, bo, cy, id) = game_for_three()
    bo.send(Server.nudges.choose(id, 1, 2, :up))
    tab = bo.open_tab("/games/{id}")
    tab.hide()
    wait(2m)
    expect tab.title() == "Orion"

    ann.send(Server.nudges.choose(id, 1, 0, :up))
    cy.send(Server.nudges.choose(id, 1, 4, :up))
    expect becomes_true(1m, () => tab.title() == "Your move · Orion")
  })
}

type Outage = nothing | restart | offline

test "a hidden tab's title follows a whole game, even after an outage" with scenarios, test_tabs {
  set_time_limit(2m)
  outage = each(Outage.all)
  play(() => {
    (ann, bo) = (joined("ann"), joined("bo"))
    id = gather("Orion", ann, [copy bo])
    tab = bo.open_tab("/games/{id}")
    tab.hide()
    if outage is :restart { kill() }
    if outage is :offline { tab.set_network(:offline) }
    wait(3m)
    if outage is :restart { start([]) }
    if outage is :offline { tab.set_network(:ok) }

    begin(ann, id)
    expect becomes_true(1m, () => tab.title() == "Your move · Orion")
    bo.send(Server.nudges.choose(id, 1, 2, :up))
    expect becomes_true(1m, () => tab.title() == "Orion")
    ann.send(Server.nudges.choose(id, 1, 0, :up))
    expect becomes_true(1m, () => tab.title() == "Your move · Orion")
    ann.send(Server.nudges.call_off(id))
    expect becomes_true(1m, () => tab.title() == "Orion")
  })
}
