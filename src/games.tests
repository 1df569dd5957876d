import test_tabs { css }
import server/scenarios { anonymous, kill, start }
import ./account { joined }
import ./main { play }

test "a game is made once, even if it's sent again after the server is killed" with scenarios {
  play(() => {
    ann = joined("ann")
    same_call = ann.with_header("idempotency-key", "k1")
    id = same_call.send(Server.games.host("Orion"))
    kill()
    start([])
    expect same_call.send(Server.games.host("Orion")) == id
    expect ann.send(Server.games.mine()).size == 1
    expect anonymous().send(Server.games.mine()) fails e and e.kind is :signed_out
  })
}

test "the first screen lists only my games, with the newest first" with scenarios, test_tabs {
  play(() => {
    _ = joined("bo").send(Server.games.host("Draco"))
    tab = joined("ann").open_tab("/")
    expect tab.is_visible("You have no games under way.")
    for name in ["Orion", "Lyra"] {
      tab.type("Name your game", name)
      tab.click("Host a game")
      tab.visit("/")
    }

    expect tab.texts(css(".game-card h3")) == ["Lyra", "Orion"]
  })
}
