import tasks
import test_tabs { BrowserTab, css }
import server/scenarios { TestClient, wait }
import ./account { joined }
import ./deal { Dice, LoadedDice }
import ./games
import ./known_game { play_known_game }
import ./main { play }
import ./set_up { code_of, gather, id_in_seat, names_in }

test "friends join by the link or the code, and the host sees them come" with scenarios, test_tabs {
  play(() => {
    (ann, bo, cy) = (joined("ann"), joined("bo"), joined("cy"))
    id = gather("Orion", ann, [])
    lobby = ann.open_tab("/games/{id}")
    lobby.click("Copy invite link")
    path: Text = "/join/{code_of(ann, id)}"
    expect lobby.copied() is some(link) and link.starts_with("http") and link.ends_with(path)

    bos = bo.open_tab(path)
    expect bos.is_visible("ann invites you to") and bos.is_visible("The crew so far: ann.")
    bos.click("Take a seat")
    expect bos.address() == "/games/{id}"

    cys = cy.open_tab("/")
    cys.type("Have a friend's code?", "NOPE")
    cys.click("Join their game")
    expect cys.has_text(css("main"), "No game has that code.")
    cys.type("Have a friend's code?", lobby.texts(css(".code"))[0].lower_ascii())
    cys.click("Join their game")
    wait(1s)
    expect lobby.texts(css("[aria-label=Crew] b")) == ["ann", "bo", "cy"]

    bos.click("Leave game")
    bos.click("Leave")
    expect bos.address() == "/" and names_in(ann, id) == ["ann", "cy"]
  })
}

test "joining twice takes one seat" with scenarios {
  play(() => {
    (ann, bo) = (joined("ann"), joined("bo"))
    expect names_in(ann, gather("Orion", ann, [copy bo, copy bo, copy ann])) == ["ann", "bo"]
  })
}

test "when two people go for the last seat at once, one gets it" with scenarios {
  play(() => {
    ann = joined("ann")
    id = gather("Orion", ann, List.filled_by(4, n => joined("friend{n}")))
    (code, late) = (code_of(ann, id), [joined("bo"), joined("cy")])
    replies = tasks.map_index(2, n => late[n].post_call(Server.crew.join(code)))
    expect replies.count(reply => reply.contains("This game is full.")) == 1
    expect names_in(ann, id).size == 6
  })
}

test "only the host removes a player, who can't come back by the old code" with scenarios {
  play(() => {
    (ann, bo, cy) = (joined("ann"), joined("bo"), joined("cy"))
    id = gather("Orion", ann, [copy bo, copy cy])
    (old_code, ann_id, bo_id) = (code_of(bo, id), id_in_seat(ann, id, 0), id_in_seat(ann, id, 1))
    expect cy.send(Server.crew.remove(id, bo_id)) fails e and e.kind is :forbidden
    expect ann.send(Server.crew.remove(id, ann_id)) fails e and e.message.contains("The host can't")
    expect ann.send(Server.crew.leave(id)) fails e and e.kind is :forbidden

    ann.send(Server.crew.remove(id, bo_id))
    expect names_in(ann, id) == ["ann", "cy"]
    expect bo.send(Server.games.show(id)) fails e and e.kind is :not_found
    expect bo.send(Server.crew.join(old_code)) fails e and e.kind is :not_found
    expect ann.send(Server.crew.remove(id, bo_id)) fails e and e.message.contains("already left")
  })
}

fn ways_to_paste(code: Str) -> List<Text> {
  lower = code.lower_ascii()
  [
    "https://app.example/join/{code}/",
    "https://app.example/join/{code}?x=1",
    "https://app.example/join/{code}#top",
    "https://app.example/join/{lower}/?from=/a/b",
    "{lower[..4]}-{lower[4..]}",
  ]
}

test "a pasted link seats a friend however it ends, until there's a new code"
    with scenarios, test_tabs {
  set_time_limit(2m)
  play(() => {
    (ann, bo) = (joined("ann"), joined("bo"))
    id = gather("Orion", ann, [])
    (tab, pasted) = (bo.open_tab("/"), ways_to_paste(code_of(ann, id)))
    for text in pasted {
      join_by_box(tab, text)
      expect tab.address() == "/games/{id}" and names_in(ann, id) == ["ann", "bo"]
      bo.send(Server.crew.leave(id))
    }

    ann.send(Server.crew.new_code(id))
    for text in pasted + ["https://app.example/join/"] {
      join_by_box(tab, text)
      expect tab.has_text(css("main"), "No game has that code.") and names_in(ann, id) == ["ann"]
    }
  })
}

fn join_by_box(tab: BrowserTab, text: Str) {
  tab.visit("/")
  tab.type("Have a friend's code?", "")
  tab.paste("Have a friend's code?", text)
  tab.click("Join their game")
}

test "once a game has started, its link leads a player to it, and offers nobody a seat"
    with scenarios, test_tabs, Dice = LoadedDice() {
  play_known_game(known => {
    link: Text = "/join/{code_of(known.ann, known.id)}"
    (bos, dis) = (known.bo.open_tab(link), joined("di").open_tab(link))
    expect not bos.is_visible("Take a seat") and not dis.is_visible("Take a seat")
    expect dis.is_visible("This game has already started, and every seat is taken.")
    bos.click("Go to the game")
    expect bos.address() == "/games/{known.id}" and bos.is_visible("Pick a direction")
  })
}
