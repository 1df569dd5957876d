import test_tabs { BrowserTab, css, wait }
import server/scenarios
import ../deal { Dice, LoadedDice }
import ../known_game { play_known_game }
import ../nudges
import ../set_up { code_of, progress_of }

with Dice = LoadedDice()

// The names that the crew list marks as sharing.
fn sharers(tab: BrowserTab) -> List<Text> { tab.texts(css(".who:has(.sharing) b")) }

fn shared_under(tab: BrowserTab, round: Int) -> List<Text> {
  tab.type("Picture", "{round}")
  tab.texts(css(".changes .shared b"))
}

test "a switch shows the crew what a seat has played, and not what it has locked in"
    with scenarios, test_tabs {
  play_known_game(known => {
    for round in 1..=2 { known.play_round(round) }
    (anns, bos) = (known.open_tab(known.ann), known.open_tab(known.bo))
    expect not anns.is_checked("Share my nudges") and sharers(bos) == []
    expect shared_under(bos, each(1, 2)) == []

    anns.click("Share my nudges")
    wait(1s)
    expect sharers(bos) == ["ann"] and not bos.is_checked("Share my nudges")
    expect shared_under(bos, 1) == ["A up"] and shared_under(bos, 2) == ["A left"]

    // The shortcuts are still heard while the switch has the focus.
    for key in ["s", "shift+enter"] { anns.press(key) }
    expect anns.has_text(css(".nudge-card"), "You chose A down.")
    known.choose(3, [0])
    wait(1s)
    expect bos.texts(css(".crew .status")) == ["Ready", "Thinking", "Thinking"]
    expect not bos.screen().contains("B up") and not bos.received_text().contains(`"mirror":1`)

    known.choose(3, [1, 2])
    wait(1s)
    expect shared_under(bos, 3) == ["B up"] and shared_under(anns, 3) == ["B up"]

    anns.click("Share my nudges")
    wait(1s)
    expect sharers(bos) == [] and shared_under(bos, 1) == ["A up"]
  })
}

test "a switch is off for a player who comes back" with scenarios, test_tabs {
  play_known_game(known => {
    tab = known.open_tab(known.cy)
    tab.click("Share my nudges")
    tab.click("Leave game")
    tab.click("Leave")
    tab.visit("/join/{code_of(known.ann, known.id)}")
    tab.click("Take a seat")
    expect not tab.is_checked("Share my nudges") and sharers(tab) == []
  })
}

test "turning a switch off on a slow connection comes before the next nudge"
    with scenarios, test_tabs {
  play_known_game(known => {
    known.share(known.ann)
    known.choose(1, [1, 2])
    tab = known.open_tab(known.ann)
    tab.set_network(:late_request(5s), only: "pooling/set_sharing")
    tab.click("Share my nudges")
    tab.click("Nudge up")
    tab.click("Lock in A up")
    wait(20s)
    seen = progress_of(known.bo, known.id)
    expect seen.pictures.size == 2 and seen.pool.seats[0].nudges == []
  })
}

// Each row's cells, with a bar between them.
fn log_in(tab: BrowserTab) -> List<Text> {
  tab.texts(css(".crew-log tbody td")).chunks(4).map(cells => cells.join(" | "))
}

test "the log has my own nudges and the shared ones, and all of them once the game is over"
    with scenarios, test_tabs {
  play_known_game(known => {
    (anns, bos) = (known.open_tab(known.ann), known.open_tab(known.bo))
    expect bos.has_text(css(".crew-log"), "No rounds have been played yet.")
    for round in 1..=2 { known.play_round(round) }
    wait(1s)
    expect bos.texts(css(".crew-log th")) == ["Round", "ann", "bo", "cy"]
    expect log_in(bos) == [
      "1 | Not shared | C down Not shared | Not shared",
      "2 | Not shared | C left Not shared | Not shared",
    ]

    known.share(known.ann)
    known.play_round(3)
    wait(1s)
    expect log_in(bos) == [
      "1 | A up | C down Not shared | Not shared",
      "2 | A left | C left Not shared | Not shared",
      "3 | B up | C up Not shared | Not shared",
    ]
    expect log_in(anns) == [
      "1 | A up | Not shared | Not shared",
      "2 | A left | Not shared | Not shared",
      "3 | B up | Not shared | Not shared",
    ]

    known.ann.send(Server.nudges.call_off(known.id))
    wait(1s)
    expect log_in(bos)
      == ["1 | A up | C down | D left", "2 | A left | C left | D down", "3 | B up | C up | D right"]
    expect not bos.is_visible("Share my nudges")
  })
}

test "picking any part of a row in the log brings its picture into view" with scenarios, test_tabs {
  play_known_game(known => {
    for round in 1..=3 { known.play_round(round) }
    tab = known.open_tab(known.bo)
    tab.resize(each(360, 1280), 740)
    tab.click("Show the picture after round 2")
    wait(1s)
    expect tab.is_visible("After round 2") and tab.is_visible("2 spots at (-1, 1)")
    expect tab.texts(css(".crew-log [aria-current]")) == ["2"]
    drawing = tab.bounding_box(css(".sky"))
    expect drawing.y >= 0.0 and drawing.y + drawing.height <= 740.0

    tab.focus("Show the picture after round 1")
    tab.point_at(css(".crew-log tbody tr:first-child"), 250.0, 10.0)
    tab.pointer_down()
    tab.pointer_up()
    expect tab.is_visible("After round 1")
  })
}

test "How to play explains sharing and pinning, and can be closed on a phone"
    with scenarios, test_tabs {
  play_known_game(known => {
    tab = known.open_tab(known.bo)
    tab.resize(360, 640)
    tab.click("How to play")
    for words in ["Share my nudges", "pin a copy", "more pins than spots"] {
      expect tab.has_text(css("dialog[open]"), words)
    }

    wait(1s)
    expect tab.bounding_box(css("dialog[open] h2")).y >= 0.0
    tab.click("Got it")
    expect tab.count(css("dialog[open]")) == 0
  })
}
