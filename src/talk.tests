import tasks
import test_tabs { css, wait }
import server/scenarios
import ./account { joined }
import ./crew
import ./lobby
import ./main { play }
import ./nudges
import ./set_up { begin, game_for_two, gather }

test "the crew sees what's said as it's said, under its round" with scenarios, test_tabs {
  play(() => {
    (ann, bo) = (joined("ann"), joined("bo"))
    id = gather("Orion", ann, [copy bo])
    ann.send(Server.talk.say(gather("Lyra", ann, []), "That's another game."))
    tab = bo.open_tab("/games/{id}")
    tab.type("Message", "Hello")
    tab.click("Send")
    begin(ann, id)
    ann.send(Server.talk.say(id, "I'll go up."))
    ann.send(Server.nudges.choose(id, 1, 0, :up))
    bo.send(Server.talk.say(id, "So will I."))
    bo.send(Server.nudges.choose(id, 1, 2, :up))
    ann.send(Server.talk.say(id, "Oh."))
    wait(1s)
    expect tab.texts(css(".log > *")) == [
      "Before the game", "bo Hello", "Round 1", "ann I'll go up.", "bo So will I.", "Round 2",
      "ann Oh.",
    ]
  })
}

test "no message is lost when two people talk at once, or when there are many"
    with scenarios, test_tabs {
  play(() => {
    (ann, bo, id) = game_for_two()
    ann.send(Server.talk.say(id, "First"))
    for _ in 0..50 {
      _ = tasks.all(
        () => ann.post_call(Server.talk.say(id, "Up")),
        () => bo.post_call(Server.talk.say(id, "Down")),
      )
    }

    tab = bo.open_tab("/games/{id}")
    expect tab.count(css(".message")) == 100 and not tab.is_visible("ann First")
    tab.click("Show earlier messages")
    expect tab.count(css(".message")) == 101 and tab.is_visible("ann First")
    expect not tab.is_visible("Show earlier messages")
  })
}

test "someone who has left can't read or talk, and deleting a game deletes its talk"
    with scenarios {
  play(() => {
    (ann, bo) = (joined("ann"), joined("bo"))
    id = gather("Orion", ann, [copy bo])
    bo.send(Server.talk.say(id, "Bye"))
    bo.send(Server.crew.leave(id))
    expect bo.send(Server.talk.latest(id, 10, none)) fails e and e.kind is :not_found
    expect bo.send(Server.talk.say(id, "Hello?")) fails e and e.kind is :not_found
    ann.send(Server.lobby.cancel(id))
    expect scenarios.stored_rows("messages").is_empty()
  })
}
