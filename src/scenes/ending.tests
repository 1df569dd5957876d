import json { Json }
import test_tabs { BrowserTab, css, wait }
import server/scenarios { TestClient, stored_rows }
import ../../share/sky { Cell, Direction, Spot, center }
import ../main { play }
import ../nudges
import ../set_up { game_for_two, progress_of }
import ./drawing { expect_drawn }

data Secret { start: Cell, is_backward: Bool }
data SecretPuzzle { mirrors: List<Secret> }
data SecretRow { row: SecretPuzzle }
SecretRow is Json

// Reads the deal from the server's disk, as no player can.
fn peek() -> List<Secret> {
  copy json.decode<SecretRow>(stored_rows("puzzles")[0].value).row.mirrors
}

// This doesn't use `picture_of`, which is what it checks.
fn counted(cells: [Cell]) -> List<Spot> {
  var counts = Map<Cell, Int>()
  for cell in cells { counts.get_or_insert(cell, 0) += 1 }
  counts.map((cell, count) => Spot { cell, count })
}

// Plays the game for two as well as it can be played, while watching `tab`, and returns how many
// rounds that took.
fn play_perfectly(crew: [TestClient], id: Str, tab: BrowserTab) -> Int {
  var spots = peek(), round = 0
  while spots.any(spot => spot.start != center) {
    round += 1
    for seat, player in crew {
      mirror = if spots[seat * 2].start == center { seat * 2 + 1 } else { seat * 2 }
      edit spot = spots[mirror]
      way = Direction.all.min_by(it => spot.start.nudged(it, spot.is_backward).steps_out()) else :up
      player.send(Server.nudges.choose(id, round, mirror, way))
      spot.start = spot.start.nudged(way, spot.is_backward)
    }

    wait(1s)
    cells = spots.map(spot => spot.start)
    expect tab.texts(css(".score dd"))[1] == "{cells.count(cell => cell == center)} of 4"
    expect_drawn(tab, counted(cells))
  }

  round
}

test "a crew that gathers every spot wins, and is shown the answer" with scenarios, test_tabs {
  play(() => {
    (ann, bo, id) = game_for_two()
    (tab, dealt) = (bo.open_tab("/games/{id}"), peek())
    expect not tab.received_text().contains(`"path":`)

    rounds = play_perfectly([copy ann, bo], id, tab)
    expect tab.received_text().contains(`"path":`)
    expect tab.texts(css(".ending p")) == [
      "You won",
      "You gathered every spot into one star in {rounds} rounds. A crew that knew the answer would have needed {rounds}.",
    ]
    expect tab.texts(css(".score dd")) == ["{rounds} of 14", "4 of 4", "1 of 4"]
    expect tab.texts(css(".light")) == ["4"] and not tab.is_visible("Your nudge")

    for i, secret in dealt {
      (name, player) = ("ABCD"[i..i + 1], if i < 2 { "ann" } else { "bo" })
      (mounting, Cell { x, y }) =
        (if secret.is_backward { "Backward" } else { "Normally" }, secret.start)
      expect tab.texts(css(".answer tbody tr"))[i]
        == "{name} {player} {mounting} ({x}, {y}) the center"
      expect tab.attribute(css(".trail:nth-child({i + 1}) polyline"), "points") is some(points)
        and points.starts_with("{x * 40},{y * -40} ")
        and points.ends_with(" 0,0")
    }

    tab.visit("/")
    expect tab.is_visible("1 won of 1")

    expect ann.send(Server.nudges.choose(id, rounds + 1, 0, :up)) fails e
      and e.message == "This game is over."
    expect ann.send(Server.nudges.call_off(id)) fails e and e.message == "This game is over."
  })
}

test "a crew that runs out of rounds loses, and then sees everyone's nudges"
    with scenarios, test_tabs {
  play(() => {
    (ann, bo, id) = game_for_two()
    for round in 1..=14 {
      expect progress_of(ann, id).answer is none
      ann.send(Server.nudges.choose(id, round, 1, :up))
      bo.send(Server.nudges.choose(id, round, 2, if round % 2 == 0 { :left } else { :right }))
    }

    tab = ann.open_tab("/games/{id}")
    expect tab.is_visible("Out of rounds")
      and tab.has_text(css(".ending"), "After 14 rounds, you had 0 of 4")
    steps = peek().map(secret => secret.start.x.abs() + secret.start.y.abs())
    expect tab.has_text(css(".ending"), "needed {max(steps[0] + steps[1], steps[2] + steps[3])}.")
    expect tab.is_visible("The crew nudged B up, C left")
    tab.type("Picture", "3")
    expect tab.attribute(css(".trail:first-child polyline"), "points")?.split(' ').list().size == 4
    expect tab.is_visible("After round 3") and tab.is_visible("The crew nudged B up, C right")
  })
}

test "only the host can end a game early" with scenarios, test_tabs {
  play(() => {
    (ann, bo, id) = game_for_two()
    (anns, bos) = (ann.open_tab("/games/{id}"), bo.open_tab("/games/{id}"))
    expect not bos.is_visible("End game")
    expect bo.send(Server.nudges.call_off(id)) fails e and e.kind is :forbidden
    anns.click("End game")
    anns.click("End it")
    wait(1s)
    expect bos.is_visible("Ended early") and bos.count(css(".answer tbody tr")) == 4
  })
}
