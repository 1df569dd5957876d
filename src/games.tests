import test_tabs { css }
import server/scenarios { anonymous, kill, start }
import ./account { joined }
import ./main { play }
import ./nudges
import ./set_up { begin, game_for_two, gather }

test "a game is made once, even if it's sent again after the server is killed" with scenarios {
  play(() => {
    ann = joined("ann")
    same_call = ann.with_header("idempotency-key", "k1")
    id = same_call.send(Server.games.host("Orion"))
    kill()
    start([])
    expect same_call.send(Server.games.host("Orion")) == id
    expect ann.send(Server.games.mine()).size == 1
    expect anonymous().send(Server.games.mine()) fails e and e.kind is :signed_out
  })
}

test "the first screen lists only my games, with the newest first" with scenarios, test_tabs {
  play(() => {
    _ = joined("bo").send(Server.games.host("Draco"))
    tab = joined("ann").open_tab("/")
    expect tab.is_visible("You have no games under way.")
    for name in ["Orion", "Lyra"] {
      tab.type("Name your game", name)
      tab.click("Host a game")
      tab.visit("/")
    }

    expect tab.texts(css(".game-card h3")) == ["Lyra", "Orion"]
  })
}

test "the first screen says where each game stands, and logs the finished ones"
    with scenarios, test_tabs {
  play(() => {
    (ann, bo, orion) = game_for_two()
    (lyra, draco) = (gather("Lyra", ann, [copy bo]), gather("Draco", ann, [copy bo]))
    _ = gather("Vela", bo, [copy ann])
    for id in [copy lyra, copy draco] {
      begin(ann, id)
      ann.send(Server.nudges.choose(id, 1, 0, :up))
      bo.send(Server.nudges.choose(id, 1, 2, :up))
    }

    ann.send(Server.nudges.choose(orion, 1, 0, :up))
    bo.send(Server.nudges.choose(lyra, 2, 2, :up))
    ann.send(Server.nudges.call_off(draco))

    tab = ann.open_tab("/")
    expect tab.texts(css(".game-card h3")) == ["Vela", "Lyra", "Orion"]
    expect tab.texts(css(".game-card .badge"))
      == ["Gathering the crew", "Your move", "Waiting for the crew"]
    expect tab.texts(css(".game-card small"))[1..] == ["Round 2 of 14", "Round 1 of 14"]
    expect tab.texts(css("tbody tr")) == ["Draco Ended early 1 First light ann, bo Mar 1, 2027"]
    expect tab.is_visible("0 won of 1")
  })
}

test "a game's name has up to 40 characters, and isn't blank" with scenarios, test_tabs {
  (name, is_accepted) =
    each<(Text, Bool)>(("é".repeat(40), true), ("a".repeat(41), false), ("   ", false))
  play(() => {
    ann = joined("ann")
    tab = ann.open_tab("/")
    tab.type("Name your game", name)
    tab.click("Host a game")
    expect tab.is_visible("Enter a name of up to 40 characters.") == not is_accepted
    expect ann.send(Server.games.mine()).map(it => it.name)
      == if is_accepted { [copy name] } else { [] }
  })
}
