// Shutting out someone who has no seat to be removed from.
import test_tabs { css, wait }
import server/scenarios
import ../account { joined }
import ../crew { code_of, gather, names_in }
import ../lobby { begin }
import ../main { play }
import ../nudges { game_for_three }
import ../rematch

test "a new code keeps out a player who has left, and lets in a substitute"
    with scenarios, test_tabs {
  play(() => {
    (ann, bo, cy, id) = game_for_three()
    old_code = code_of(cy, id)
    cy.send(Server.crew.leave(id))
    (anns, bos) = (ann.open_tab("/games/{id}"), bo.open_tab("/games/{id}"))
    expect not bos.is_visible("New code")

    anns.click("New code")
    wait(1s)
    expect cy.send(Server.crew.join(old_code)) fails e
      and e.message.starts_with("No game has that code")
    expect cy.open_tab("/join/{old_code}").has_text(css("h1"), "No game has that code")
    _ = joined("di").send(Server.crew.join(bos.texts(css(".code"))[0]))
    expect names_in(ann, id) == ["ann", "bo", "di"]
  })
}
