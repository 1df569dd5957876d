import test_tabs { css, wait }
import server/scenarios
import ../account { joined }
import ../crew
import ../main { play }
import ../notes
import ../nudges
import ../set_up { code_of, game_for_three, game_for_two, id_in_seat, names_in, progress_of }

test "a substitute takes over a seat's mirrors but not its notes, and the round waits for them"
    with scenarios, test_tabs {
  play(() => {
    (ann, bo, id) = game_for_two()
    bo.send(Server.notes.add(id, "Bo's own note"))
    ann.send(Server.nudges.choose(id, 1, 0, :up))
    anns = ann.open_tab("/games/{id}")
    anns.click("Remove bo")
    anns.click("Remove")
    expect anns.is_visible("You chose A up. Waiting for a substitute.")
      and anns.is_visible("Copy invite link")
    expect bo.send(Server.nudges.choose(id, 1, 2, :up)) fails e and e.kind is :not_found

    cys = joined("cy").open_tab("/join/{code_of(ann, id)}")
    cys.click("Take a seat")
    expect cys.texts(css(".own-mirrors button")) == ["C", "D"] and cys.is_visible("No notes yet.")
    cys.click("Nudge left")
    cys.click("Lock in C left")
    wait(1s)
    expect anns.texts(css(".crew b")) == ["ann", "cy"] and anns.is_visible("After round 1")
  })
}

test "someone who leaves can come back only to their own mirrors" with scenarios {
  play(() => {
    (ann, bo, cy, id) = game_for_three()
    code = code_of(ann, id)
    for player in [copy bo, copy cy] { player.send(Server.crew.leave(id)) }
    _ = cy.send(Server.crew.join(code))
    expect names_in(ann, id) == ["ann", "Open seat", "cy"]

    _ = joined("di").send(Server.crew.join(code))
    cy.send(Server.crew.leave(id))
    expect bo.send(Server.crew.join(code)) fails e
      and e.message == "Someone else has your seat now."
  })
}

test "a choice that was locked in still counts after its player leaves" with scenarios {
  play(() => {
    (ann, bo, id) = game_for_two()
    bo.send(Server.nudges.choose(id, 1, 2, :up))
    bo.send(Server.crew.leave(id))
    ann.send(Server.nudges.choose(id, 1, 0, :up))
    ann.send(Server.nudges.choose(id, 2, 0, :up))
    expect progress_of(ann, id).pictures.size == 2
  })
}

test "a finished game's crew doesn't change" with scenarios {
  play(() => {
    (ann, bo, cy, id) = game_for_three()
    cy.send(Server.crew.leave(id))
    ann.send(Server.nudges.call_off(id))

    over = "This game is over."
    expect cy.send(Server.crew.join(code_of(ann, id))) fails e and e.message == over
    expect bo.send(Server.crew.leave(id)) fails e and e.message == over
    expect ann.send(Server.crew.remove(id, id_in_seat(ann, id, 1))) fails e and e.message == over
  })
}
