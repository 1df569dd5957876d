// Comparing a game's pictures.
import test_tabs { css, wait }
import server/scenarios
import ../account { joined }
import ../deal { Dice, DiceFirst, LoadedDice }
import ../known_game { play_known_game }
import ../main { play_with }
import ../nudges
import ../set_up { begin, gather }

with Dice = LoadedDice()

test "when two spots trade places, no cell is marked, and the page says why"
    with scenarios, test_tabs {
  play_with(DiceFirst {}, () => {
    (ann, bo) = (joined("ann"), joined("bo"))
    id = gather("Orion", ann, [copy bo])

    // A and C start at (2, 0), B at (0, 2) and D at (0, -2).
    Dice.load([0, 1, 0, 3], backward: [3])
    begin(ann, id)
    ann.send(Server.nudges.choose(id, 1, 0, :up))
    bo.send(Server.nudges.choose(id, 1, 3, :up))
    tab = ann.open_tab("/games/{id}")
    (marks, same) =
      (css(".dimmer, .brighter"), "The picture looks the same, so spots traded places.")
    expect tab.texts(css(".changes .key"))
      == ["Dimmer: (0, -2), (2, 0)", "Brighter: (0, -3), (2, 1)"]
    expect tab.count(marks) == 6 and not tab.is_visible(same)

    ann.send(Server.nudges.choose(id, 2, 0, :down))
    bo.send(Server.nudges.choose(id, 2, 2, :up))
    wait(1s)
    expect tab.is_visible("After round 2") and tab.count(marks) == 0 and tab.is_visible(same)
  })
}

test "a player steps back to the picture that their guess doesn't fit, and returns"
    with scenarios, test_tabs {
  play_known_game(known => {
    known.play_round(1)
    tab = known.open_tab(known.ann)
    tab.click("1 spot at (0, -2)")
    expect tab.texts(css(".guesses p"))[0] == "At (0, -2) Doesn't fit at first"

    known.play_round(2)
    wait(1s)
    for _ in 0..3 { tab.press("q") }
    expect tab.texts(css(".when")) == ["First picture"]
    tab.press("e")
    expect tab.texts(css(".when")) == ["After round 1"]

    tab.click("Back to the latest picture")
    expect tab.texts(css(".when")) == ["After round 2"]
    expect not tab.is_visible("Back to the latest picture") and tab.is_disabled("Later picture")
  })
}
