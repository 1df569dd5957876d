import test_tabs { css, wait }
import server/scenarios
import ./main { play }
import ./nudges
import ./set_up { game_for_two, gather }

test "a player keeps notes by round, which no other player is sent" with scenarios, test_tabs {
  play(() => {
    (ann, bo, id) = game_for_two()
    (anns, bos) = (ann.open_tab("/games/{id}"), bo.open_tab("/games/{id}"))
    bos.type("New note", "Probably top left")
    bos.click("Add note")
    ann.send(Server.nudges.choose(id, 1, 0, :up))
    bo.send(Server.nudges.choose(id, 1, 2, :up))
    bos.type("New note", "C is backward")
    bos.click("Add note")
    bos.reload()
    expect bos.texts(css(".notes li")) == ["C is backward Round 2", "Probably top left Round 1"]

    bos.click("Delete Probably top left")
    wait(1s)
    expect bos.texts(css(".notes li")) == ["C is backward Round 2"]
    expect anns.is_visible("No notes yet.") and not anns.received_text().contains("C is backward")
  })
}

test "deleting a note twice doesn't delete a newer one, or anyone else's" with scenarios {
  play(() => {
    (ann, bo, id) = game_for_two()
    ann.send(Server.notes.add(id, "Old"))
    ann.send(Server.notes.delete(id, 0))
    ann.send(Server.notes.add(id, "New"))
    ann.send(Server.notes.delete(id, 0))
    bo.send(Server.notes.delete(id, 1))
    expect ann.send(Server.notes.mine(id)).notes.map(note => note.text) == ["New"]
  })
}

test "a note is refused before the game starts, and when the notebook is full" with scenarios {
  play(() => {
    (ann, _, id) = game_for_two()
    expect ann.send(Server.notes.add(gather("Lyra", ann, []), "Hm")) fails e
      and e.message.contains("opens when")
    for _ in 0..200 { ann.send(Server.notes.add(id, "Hm")) }
    expect ann.send(Server.notes.add(id, "Hm")) fails e and e.message.contains("is full")
  })
}
