// People stop playing without a word, and the host is no exception.
import test_tabs { wait }
import server/scenarios
import ../deal { Dice, LoadedDice }
import ../hosting
import ../known_game { KnownGame, play_known_game }
import ../main { play }
import ../nudges
import ../set_up { game_for_three, play_round, progress_of }

test "when the host goes away, another player can open her seat" with scenarios, test_tabs {
  play(() => {
    (_, bo, _, id) = game_for_three()
    bo.send(Server.nudges.choose(id, 1, 2, :up))
    tab = bo.open_tab("/games/{id}")
    wait(11m)
    tab.click("Take over as host")
    tab.click("Remove ann")
    tab.click("Remove")
    expect tab.is_visible("You chose C up. Waiting for a substitute and cy.")
  })
}

test "whoever is left at their screen can bring a game to its end" with scenarios, test_tabs {
  set_time_limit(5m)
  (stayer, rounds_played, has_next_chosen) = (each(0..3), each(0, 1), each(false, true))
  play(() => {
    (ann, bo, cy, id) = game_for_three()
    crew = [ann, bo, cy]
    for round in 1..=rounds_played { play_round(crew, id, round) }

    next = (stayer + 1) % 3
    if has_next_chosen {
      crew[next].send(Server.nudges.choose(id, rounds_played + 1, next * 2, :up))
    }

    wait(1h)
    tab = crew[stayer].open_tab("/games/{id}")
    for key in ["w", "shift+enter"] { tab.press(key) }
    if not tab.is_visible("End game") { tab.click("Take over as host") }
    tab.click("End game")
    tab.click("End it")
    expect tab.is_visible("Ended early")
  })
}

test "the last player to choose in the last round can't take over"
    with scenarios, Dice = LoadedDice() {
  play_known_game(known => {
    KnownGame { ann, bo, cy, id } = known
    known.dawdle(1, 13)
    ann.send(Server.nudges.choose(id, 14, 0, :down))
    cy.send(Server.nudges.choose(id, 14, 3, :down))
    scenarios.wait(11m)
    expect bo.send(Server.hosting.take_over(id)) fails e
      and e.message == "Lock in your nudge first."

    bo.send(Server.nudges.choose(id, 14, 2, :down))
    expect progress_of(bo, id).outcome is :out_of_rounds
    expect bo.send(Server.hosting.take_over(id)) fails e and e.message == "This game is over."
  })
}
