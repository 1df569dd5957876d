import tasks
import test_tabs { css, wait }
import server/scenarios
import ./account { joined }
import ./crew
import ./deal { Dice, LoadedDice }
import ./known_game { KnownGame, play_known_game }
import ./lobby
import ./main { play }
import ./nudges
import ./set_up { begin, game_for_two, gather }

test "the crew sees what's said as it's said, under its round" with scenarios, test_tabs {
  play(() => {
    (ann, bo) = (joined("ann"), joined("bo"))
    id = gather("Orion", ann, [copy bo])
    ann.send(Server.talk.say(gather("Lyra", ann, []), "That's another game."))
    tab = bo.open_tab("/games/{id}")
    tab.type("Message", "Hello")
    tab.click("Send")
    begin(ann, id)
    ann.send(Server.talk.say(id, "I'll go up."))
    ann.send(Server.nudges.choose(id, 1, 0, :up))
    bo.send(Server.talk.say(id, "So will I."))
    bo.send(Server.nudges.choose(id, 1, 2, :up))
    ann.send(Server.talk.say(id, "Oh."))
    wait(1s)
    expect tab.texts(css(".log > *")) == [
      "Before the game", "bo Hello", "Round 1", "ann I'll go up.", "bo So will I.", "Round 2",
      "ann Oh.",
    ]
  })
}

test "no message is lost when two people talk at once, or when there are many"
    with scenarios, test_tabs {
  play(() => {
    (ann, bo, id) = game_for_two()
    ann.send(Server.talk.say(id, "First"))
    for _ in 0..50 {
      _ = tasks.all(
        () => ann.post_call(Server.talk.say(id, "Up")),
        () => bo.post_call(Server.talk.say(id, "Down")),
      )
    }

    tab = bo.open_tab("/games/{id}")
    expect tab.count(css(".message")) == 100 and not tab.is_visible("ann First")
    tab.click("Show earlier messages")
    expect tab.count(css(".message")) == 101 and tab.is_visible("ann First")
    expect not tab.is_visible("Show earlier messages")
  })
}

test "someone who has left can't read or talk, and deleting a game deletes its talk"
    with scenarios {
  play(() => {
    (ann, bo) = (joined("ann"), joined("bo"))
    id = gather("Orion", ann, [copy bo])
    bo.send(Server.talk.say(id, "Bye"))
    bo.send(Server.crew.leave(id))
    expect bo.send(Server.talk.latest(id, 10, none)) fails e and e.kind is :not_found
    expect bo.send(Server.talk.say(id, "Hello?")) fails e and e.kind is :not_found
    ann.send(Server.lobby.cancel(id))
    expect scenarios.stored_rows("messages").is_empty()
  })
}

test "a leaver's message stays, and what's written after the end says so"
    with scenarios, test_tabs, Dice = LoadedDice() {
  play_known_game(known => {
    KnownGame { ann, bo, cy, id } = known
    cy.send(Server.talk.say(id, "Bye"))
    cy.send(Server.crew.leave(id))
    ann.send(Server.nudges.call_off(id))
    tab = known.open_tab(bo)
    tab.type("Message", "Again?")
    tab.click("Send")
    tab.type("New note", "C was backward")
    tab.click("Add note")
    expect tab.texts(css(".log > *")) == ["Round 1", "cy Bye", "After the game", "bo Again?"]
    expect tab.texts(css(".message b.muted")) == ["cy"]
    expect tab.texts(css(".notes li")) == ["C was backward After the game"]
  })
}

test "a message has up to 300 characters, and isn't blank" with scenarios, test_tabs {
  (text, is_sent) =
    each<(Text, Bool)>(("é".repeat(300), true), ("a".repeat(301), false), ("   ", false))
  play(() => {
    (ann, _, id) = game_for_two()
    tab = ann.open_tab("/games/{id}")
    tab.type("Message", text)
    tab.click("Send")
    expect tab.is_visible("Write something of up to 300 characters.") == not is_sent
    expect ann.send(Server.talk.latest(id, 10, none)).map(it => it.text)
      == if is_sent { [copy text] } else { [] }
  })
}
