// People wait for their turn in another tab, where all that they see of the game is its title.
import test_tabs { becomes_true, wait }
import server/scenarios
import ../main { play }
import ../nudges { game_for_three }

test "a hidden tab says when it's my move" with scenarios, test_tabs {
  play(() => {
    (ann, bo, cy, id) = game_for_three()
    bo.send(Server.nudges.choose(id, 1, 2, :up))
    tab = bo.open_tab("/games/{id}")
    tab.hide()
    wait(2m)
    expect tab.title() == "Orion"

    ann.send(Server.nudges.choose(id, 1, 0, :up))
    cy.send(Server.nudges.choose(id, 1, 4, :up))
    expect becomes_true(1m, () => tab.title() == "Your move · Orion")
  })
}
