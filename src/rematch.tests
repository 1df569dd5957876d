import tasks
import test_tabs { css, wait }
import server/scenarios { TestClient }
import ./account { joined }
import ./crew
import ./deal { Dice, LoadedDice }
import ./games
import ./known_game { KnownGame, play_known_game }
import ./lobby
import ./main { play }
import ./nudges
import ./set_up { begin, code_of, game_for_two, gather, id_in_seat, names_in }

test "one player starts a rematch, and another joins it from the old game"
    with scenarios, test_tabs {
  play(() => {
    (ann, bo, id) = game_for_two()
    expect bo.send(Server.rematch.play_again(id)) fails e
      and e.message == "This game isn't over yet."
    ann.send(Server.nudges.call_off(id))

    (anns, bos) = (ann.open_tab("/games/{id}"), bo.open_tab("/games/{id}"))
    bos.click("Play again")
    wait(1s)
    anns.click("Join bo's rematch")
    expect anns.address() == bos.address() and anns.address() != "/games/{id}"
    expect anns.is_visible("You're in. Waiting for bo to start the game.")
  })
}

test "a rematch's host with a long name doesn't hide the result" with scenarios, test_tabs {
  play(() => {
    (host, bo) = (joined("Maria-del-Carmen-Rodriguez-Fernandez"), joined("bo"))
    id = gather("Orion", host, [copy bo])
    begin(host, id)
    host.send(Server.nudges.call_off(id))
    _ = host.send(Server.rematch.play_again(id))
    expect not bo.open_tab("/games/{id}").overflows_horizontally(css(".ending"))
  })
}

test "two players who ask for a rematch at once end up in the same game" with scenarios {
  play(() => {
    (ann, bo, id) = game_for_two()
    ann.send(Server.nudges.call_off(id))
    simulate(only: [], () => {
      (anns, bos) = tasks.all(
        () => ann.send(Server.rematch.play_again(id)),
        () => bo.send(Server.rematch.play_again(id)),
      )
      expect anns == bos and names_in(ann, anns).sorted() == ["ann", "bo"]
    })
  })
}

test "someone who is removed from a rematch can't come back through the old game" with scenarios {
  play(() => {
    (ann, bo, id) = game_for_two()
    ann.send(Server.nudges.call_off(id))
    next = ann.send(Server.rematch.play_again(id))
    _ = bo.send(Server.rematch.play_again(id))
    ann.send(Server.crew.remove(next, id_in_seat(ann, next, 1)))
    expect bo.send(Server.rematch.play_again(id)) != next and names_in(ann, next) == ["ann"]
  })
}

// Orion is over, on Deep field, and Ann and Bo are in the lobby of its rematch.
fn rematch_without_cy() -> (TestClient, TestClient, TestClient, Text, Text) {
  (ann, bo, cy) = (joined("ann"), joined("bo"), joined("cy"))
  id = gather("Orion", ann, [copy bo, copy cy])
  ann.send(Server.lobby.set_difficulty(id, :tricky))
  begin(ann, id)
  ann.send(Server.nudges.call_off(id))
  next = ann.send(Server.rematch.play_again(id))
  _ = bo.send(Server.rematch.play_again(id))
  (ann, bo, cy, id, next)
}

test "someone who missed the rematch hosts a fresh game" with scenarios, test_tabs {
  play(() => {
    (ann, bo, cy, id, next) = rematch_without_cy()
    (bos, cys) = (bo.open_tab("/games/{id}"), cy.open_tab("/games/{id}"))
    expect cys.texts(css(".ending button")) == ["Join ann's rematch"]
    begin(ann, next)
    wait(2s)
    expect cys.texts(css(".ending button")) == ["Play again"]

    cys.click("Play again")
    expect cys.texts(css("h1")) == ["Orion"] and cys.is_visible("Practice alone")
    expect cys.attribute("Deep field", "aria-pressed") == "true"
    fresh = bo.send(Server.crew.join(cys.texts(css(".code"))[0]))
    expect cys.address() == "/games/{fresh}" and names_in(cy, fresh) == ["cy", "bo"]

    bos.click("Join ann's rematch")
    expect bos.address() == "/games/{next}"
  })
}

// What happens next in that rematch, and whether it's then open to Cy.
table Sequel          | is_open_to_cy: Bool {
  gathering           | true
  full                | false
  cy_left             | true
  cy_removed          | false
  started             | false
  seat_opened         | true
  over_with_open_seat | false
  cy_playing          | true
  cy_replaced         | false
  over_with_cy        | true
}

fn play_out(sequel: Sequel, crew: [TestClient], id: Str, next: Str) {
  [ann, bo, cy] = crew else panic("there are three")
  if sequel is :cy_left | :cy_removed | :cy_playing | :cy_replaced | :over_with_cy {
    _ = cy.send(Server.rematch.play_again(id))
  }

  if sequel is not :gathering | :full | :cy_left | :cy_removed { begin(ann, next) }
  match sequel {
    :gathering | :started | :cy_playing => {}
    :full => for n in 0..4 {
      _ = joined("friend{n}").send(Server.crew.join(code_of(ann, next)))
    }
    :cy_left => cy.send(Server.crew.leave(next))
    :cy_removed => ann.send(Server.crew.remove(next, id_in_seat(ann, next, 2)))
    :seat_opened | :over_with_open_seat => bo.send(Server.crew.leave(next))
    :cy_replaced => {
      cy.send(Server.crew.leave(next))
      _ = joined("di").send(Server.crew.join(code_of(ann, next)))
      bo.send(Server.crew.leave(next))
    }
    :over_with_cy => {}
  }

  if sequel is :over_with_open_seat | :over_with_cy { ann.send(Server.nudges.call_off(next)) }
}

test "whatever becomes of a rematch, the button gives the seat that it offers" with scenarios {
  set_time_limit(2m)
  sequel = each(Sequel.all)
  play(() => {
    (ann, bo, cy, id, next) = rematch_without_cy()
    play_out(sequel, [copy ann, bo, copy cy], id, next)
    offer = cy.send(Server.games.show(id)).rematch_host
    entered = cy.send(Server.rematch.play_again(id))
    expect (offer == "ann") == sequel.is_open_to_cy and (entered == next) == sequel.is_open_to_cy
    expect names_in(ann, next).has("cy") == sequel.is_open_to_cy
    if not sequel.is_open_to_cy { expect offer is none and names_in(cy, entered) == ["cy"] }
  })
}

test "once a rematch is deleted, anyone can host another for the whole crew"
    with scenarios, test_tabs, Dice = LoadedDice() {
  set_time_limit(2m)
  play_known_game(known => {
    KnownGame { ann, bo, cy, id } = known
    ann.send(Server.nudges.call_off(id))
    next = ann.send(Server.rematch.play_again(id))
    _ = bo.send(Server.rematch.play_again(id))
    ann.send(Server.crew.remove(next, id_in_seat(ann, next, 1)))
    (anns, bos, cys) = (known.open_tab(ann), known.open_tab(bo), known.open_tab(cy))
    button = css(".ending button")
    expect bos.texts(button) == ["Play again"]
    cys.click("Join ann's rematch")
    expect cys.address() == "/games/{next}" and names_in(ann, next) == ["ann", "cy"]

    ann.send(Server.lobby.cancel(next))
    cys.visit("/games/{id}")
    wait(1s)
    expect anns.texts(button) == ["Play again"]
    bos.click("Play again")
    wait(1s)
    for tab in [anns, cys] { expect tab.texts(button) == ["Join bo's rematch"] }
  })
}
