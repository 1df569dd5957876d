// Shutting out someone who has no seat to be removed from.
import test_tabs { css, wait }
import server/scenarios
import ../account { joined }
import ../crew
import ../main { play }
import ../nudges
import ../rematch
import ../set_up { begin, code_of, game_for_three, names_in }

test "a new code keeps out a player who has left, and lets in a substitute"
    with scenarios, test_tabs {
  play(() => {
    (ann, bo, cy, id) = game_for_three()
    old_code = code_of(cy, id)
    cy.send(Server.crew.leave(id))
    (anns, bos) = (ann.open_tab("/games/{id}"), bo.open_tab("/games/{id}"))
    expect not bos.is_visible("New code")
    expect bo.send(Server.crew.new_code(id)) fails e and e.kind is :forbidden

    anns.click("New code")
    wait(1s)
    expect cy.send(Server.crew.join(old_code)) fails e
      and e.message.starts_with("No game has that code")
    expect cy.open_tab("/join/{old_code}").has_text(css("h1"), "No game has that code")
    _ = joined("di").send(Server.crew.join(bos.texts(css(".code"))[0]))
    expect names_in(ann, id) == ["ann", "bo", "di"]

    ann.send(Server.nudges.call_off(id))
    expect ann.send(Server.crew.new_code(id)) fails e and e.message == "This game is over."
  })
}

test "a player who has a seat when the code changes keeps their invitation" with scenarios {
  play(() => {
    (ann, bo, _, earlier) = game_for_three()
    ann.send(Server.nudges.call_off(earlier))
    id = ann.send(Server.rematch.play_again(earlier))
    _ = bo.send(Server.rematch.play_again(earlier))
    ann.send(Server.crew.new_code(id))
    bo.send(Server.crew.leave(id))
    expect bo.send(Server.rematch.play_again(earlier)) == id
  })
}

type Way = never_came | by_code | by_invitation

test "the host can close every way into a game to someone who has no seat"
    with scenarios, test_tabs {
  set_time_limit(2m)
  (way_in, has_started) = (each(Way.all), each(false, true))
  play(() => {
    (ann, bo, cy, earlier) = game_for_three()
    ann.send(Server.nudges.call_off(earlier))
    id = ann.send(Server.rematch.play_again(earlier))
    (old_code, di) = (code_of(ann, id), joined("di"))
    _ = bo.send(Server.rematch.play_again(earlier))

    // Someone leaves, so there's a seat that Cy could have.
    leaver = if way_in is :never_came { di } else { copy cy }
    _ = if way_in is :by_invitation {
      leaver.send(Server.rematch.play_again(earlier))
    } else {
      leaver.send(Server.crew.join(old_code))
    }

    if has_started { begin(ann, id) }
    leaver.send(Server.crew.leave(id))
    (crew_before, cys) = (names_in(ann, id), cy.open_tab("/games/{earlier}"))
    expect cys.texts(css(".ending button")) == ["Join ann's rematch"]

    ann.open_tab("/games/{id}").click("New code")
    wait(2s)
    expect cy.send(Server.crew.invitation(old_code)) fails e and e.kind is :not_found
    expect cy.send(Server.crew.join(old_code)) fails e and e.kind is :not_found
    cys.click("Play again")
    expect cys.is_visible("Practice alone") and not cys.received_text().contains(code_of(ann, id))
    expect names_in(ann, id) == crew_before and bo.send(Server.rematch.play_again(earlier)) == id
  })
}
