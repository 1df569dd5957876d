import test_tabs { css, wait }
import server/scenarios
import ../account { joined }
import ../main { play }
import ../nudges
import ../set_up { begin, full_lobby, game_for_two, gather, progress_of }
import ./drawing { expect_drawn }

test "two friends start a game and play a round" with scenarios, test_tabs {
  play(() => {
    (ann, bo) = (joined("ann"), joined("bo"))
    id = gather("Orion", ann, [copy bo])
    (anns, bos) = (ann.open_tab("/games/{id}"), bo.open_tab("/games/{id}"))
    anns.click("Start the game")
    wait(1s)
    expect bos.texts(css(".score dd")) == ["1 of 14", "0 of 4", "1 of 4"]
    expect bos.texts(css(".own-mirrors button")) == ["C", "D"]
      and bos.title() == "Your move · Orion"

    anns.click("Mirror B")
    anns.click("Nudge left")
    anns.click("Lock in B left")
    wait(1s)
    expect anns.is_visible("You chose B left. Waiting for bo.")
    expect bos.texts(css(".crew .status")) == ["Ready", "Thinking"]

    anns.click("Change my nudge")
    anns.click("Nudge up")
    anns.click("Lock in B up")
    bos.click("Nudge down")
    bos.click("Lock in C down")
    wait(1s)
    expect anns.texts(css(".score dd"))[0] == "2 of 14" and anns.is_disabled("Pick a direction")
    expect anns.is_visible("You nudged B up") and bos.is_visible("You nudged C down")

    pictures = progress_of(ann, id).pictures
    expect_drawn(anns, pictures[1].spots)
    anns.click("Earlier picture")
    expect anns.is_visible("First picture")
    expect_drawn(anns, pictures[0].spots)

    // A new picture brings back someone who was looking at an old one.
    ann.send(Server.nudges.choose(id, 2, 0, :up))
    bo.send(Server.nudges.choose(id, 2, 2, :up))
    wait(1s)
    expect anns.is_visible("After round 2") and anns.is_visible("You nudged A up")
    expect anns.texts(css(".grid text[y='-80']")) == ["2"]
    expect anns.texts(css(".grid text[x='-80']")) == ["-2"]
  })
}

test "a nudge whose reply is lost is played once, and not again in the next round"
    with scenarios, test_tabs {
  play(() => {
    (ann, bo, id) = game_for_two()
    bo.send(Server.nudges.choose(id, 1, 2, :up))
    tab = ann.open_tab("/games/{id}")
    tab.click("Nudge up")
    tab.set_network(:lost_reply(1))
    tab.click("Lock in A up")
    wait(1m)
    expect tab.texts(css(".score dd"))[0] == "2 of 14"
      and not tab.has_text(css("body"), "another round")
    expect progress_of(ann, id).has_chosen == [false, false]
  })
}

test "a full crew's game with every mirror fits a phone" with scenarios, test_tabs {
  play(() => {
    (crew, id) = full_lobby()
    tab = crew[0].open_tab("/games/{id}")
    tab.resize(360, 740)
    expect tab.count(css(".telescope .held")) == 18 and not tab.overflows_horizontally(css("html"))

    tab.click("Start the game")
    expect tab.texts(css(".score dd")) == ["1 of 17", "0 of 18", "9 of 18"]
    expect tab.texts(css(".crew .mirrors"))[5] == "P Q R"
      and not tab.overflows_horizontally(css("html"))
    expect_drawn(tab, progress_of(crew[0], id).pictures[0].spots)
  })
}
