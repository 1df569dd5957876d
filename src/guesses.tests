import test_tabs { css, wait }
import server/scenarios { TestClient }
import ../share/sky { center }
import ./account { joined }
import ./lobby
import ./main { play }
import ./nudges
import ./set_up { begin, game_for_two, gather, id_in_seat, progress_of }

fn tag_at(x: Int, y: Int) -> Text { css(".tag[transform='translate({x * 40} {y * -40})']") }

// A telescope's only mirror is always backward, so this knows where its spot will go.
test "a tag follows its player's nudges, and says when the pictures disagree"
    with scenarios, test_tabs {
  play(() => {
    ann = joined("ann")
    id = gather("Orion", ann, [])
    ann.send(Server.lobby.give_mirrors(id, id_in_seat(ann, id, 0), 1))
    begin(ann, id)
    Cell { x, y } = progress_of(ann, id).pictures[0].spots[0].cell

    tab = ann.open_tab("/games/{id}")
    tab.click("1 spot at ({x}, {y})")
    expect tab.texts(css(".guesses p")) == ["At ({x}, {y})"]
    tab.click("Nudge up")
    expect tab.attribute(css(".plan"), "transform") == "matrix(0 -1 1 0 0 0)"
    tab.click("Lock in A up")
    expect tab.texts(css(".guesses p")) == ["At ({x}, {y + 1}) Doesn't fit round 1"]
    expect tab.texts(css(".changes .key")) == ["Dimmer: ({x}, {y})", "Brighter: ({x}, {y - 1})"]
    expect tab.attribute(css(".sky .dimmer"), "cy") == "{y * -40}"
    expect tab.attribute(css(".sky .brighter"), "cy") == "{(y - 1) * -40}"

    tab.click("A is backward")
    expect tab.texts(css(".guesses p")) == ["At ({x}, {y - 1})"]
      and tab.texts(tag_at(x, y - 1)) == ["A"]
    tab.click("Nudge right")
    expect tab.attribute(css(".plan"), "transform") == "matrix(-1 0 0 -1 0 0)"
    tab.click("Earlier picture")
    expect tab.texts(tag_at(x, y)) == ["A"]
    tab.click("Untag A")
    expect tab.count(css(".tag")) == 0
  })
}

test "a tag from another device can reach a tab before its picture does" with scenarios, test_tabs {
  play(() => {
    (ann, bo, id) = game_for_two()
    tab = bo.open_tab("/games/{id}")
    tab.hide()
    wait(1m)
    ann.send(Server.nudges.choose(id, 1, 0, :up))
    bo.send(Server.nudges.choose(id, 1, 2, :up))
    Cell { x, y } = progress_of(bo, id).pictures[1].spots[0].cell
    bo.send(Server.guesses.tag(id, 2, 1, x, y))

    tab.set_network(:late_reply(3s), only: "games/show")
    tab.show()
    wait(10s)
    expect tab.texts(tag_at(x, y)) == ["C"]
  })
}

test "a guess is about one's own mirror, and a spot that's in a picture" with scenarios {
  play(() => {
    (ann, bo, id) = game_for_two()
    lit = progress_of(ann, id).pictures[0].spots[0].cell
    no_spot = "There's no spot there."
    expect ann.send(Server.guesses.tag(id, 0, 0, 0, 0)) fails e and e.message == no_spot
    expect ann.send(Server.guesses.tag(id, 0, 1, lit.x, lit.y)) fails e and e.message == no_spot
    expect ann.send(Server.guesses.tag(id, 2, 0, lit.x, lit.y)) fails e
      and e.message == "That isn't one of your mirrors."

    ann.send(Server.guesses.tag(id, 0, 0, lit.x, lit.y))
    ann.send(Server.guesses.set_backward(id, 1, true))
    expect ann.send(Server.notes.mine(id)).guesses == [
      Guess { mirror: 0, tag: Tag { after_round: 0, cell: lit } },
      Guess { mirror: 1, is_backward: true },
    ]
    expect bo.send(Server.notes.mine(id)).guesses == [Guess { mirror: 2 }, Guess { mirror: 3 }]
  })
}
