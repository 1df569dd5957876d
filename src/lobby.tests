import test_tabs { css, wait }
import server/scenarios { TestClient }
import ./account { joined }
import ./crew
import ./main { play }
import ./set_up { begin, gather, id_in_seat }

test "the host divides the mirrors and sets the difficulty, and the crew sees it"
    with scenarios, test_tabs {
  play(() => {
    (ann, bo) = (joined("ann"), joined("bo"))
    id = gather("Orion", ann, [copy bo])
    (anns, bos) = (ann.open_tab("/games/{id}"), bo.open_tab("/games/{id}"))
    expect bos.texts(css(".terms dd")) == ["4", "1", "3", "14"]

    anns.click("Give ann 1 mirror")
    anns.click("Give bo 3 mirrors")
    anns.click("Dark matter")
    wait(1s)
    expect bos.texts(css("[aria-label=Crew] .mirrors")) == ["A", "B C D"]
    expect bos.texts(css(".telescope text")) == ["A", "B", "C", "D"]
    expect bos.count(css(".telescope .seat-1")) == 3
    expect bos.texts(css(".terms dd")) == ["4", "2", "5", "17"]
    expect not bos.is_visible("Give bo 1 mirror")

    anns.click("Delete game")
    anns.click("Delete")
    wait(1s)
    expect anns.is_visible("You have no games under way.")
    expect bos.has_text(css("body"), "You aren't in this game, or it has been canceled.")
  })
}

test "nobody but the host can set a game up" with scenarios {
  play(() => {
    (ann, bo) = (joined("ann"), joined("bo"))
    id = gather("Orion", ann, [copy bo])
    bo_id = id_in_seat(ann, id, 1)
    expect bo.send(Server.lobby.give_mirrors(id, bo_id, 3)) fails e and e.kind is :forbidden
    expect bo.send(Server.lobby.set_difficulty(id, :tricky)) fails e and e.kind is :forbidden
    expect begin(bo, id) fails e and e.kind is :forbidden
    expect bo.send(Server.lobby.cancel(id)) fails e and e.kind is :forbidden

    bo.send(Server.crew.leave(id))
    expect ann.send(Server.lobby.give_mirrors(id, bo_id, 3)) fails e and e.message.contains("left")
  })
}

test "a game doesn't start with a player whom the host hasn't seen" with scenarios {
  play(() => {
    ann = joined("ann")
    id = gather("Orion", ann, [])
    seen = ann.send(Server.games.show(id))
    _ = joined("bo").send(Server.crew.join(seen.code))
    expect ann.send(Server.lobby.start(Seen.of(seen.lineup))) fails e
      and e.message.contains("changed since you saw it")
  })
}
