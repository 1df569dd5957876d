import test_tabs { BrowserTab, css, role, wait }
import server/scenarios { TestClient }
import ../../share/guess { Tag }
import ../account { joined }
import ../crew
import ../deal { Dice, DiceFirst, LoadedDice }
import ../guesses
import ../known_game { KnownGame, play_known_game }
import ../main { play, play_with }
import ../nudges
import ../pooling
import ../rematch
import ../set_up { begin, code_of, full_lobby, gather, progress_of, tag_and_pin }

with Dice = LoadedDice()

// The pins in the picture from after `round`. Each needle has to point at the cell that's named.
fn pins_in(tab: BrowserTab, round: Int) -> List<Text> {
  wait(1s)
  tab.type("Picture", "{round}")
  List.filled_by(tab.count(css(".pin")), i => {
    name = tab.name_of(css(":nth-child({i + 1} of .pin)"))
    points = tab.attribute(css(":nth-child({i + 1} of .needle)"), "points") else panic("no needle")
    tip = points.cut(' ').0.split(',').list().map(it => it.to_int() else panic("not a number"))
    expect name.contains("({tip[0] / 40}, {tip[1] / -40})")
    name
  })
}

test "a pin is only in its own picture until its seat shares, even for its owner"
    with scenarios, test_tabs {
  set_time_limit(2m)
  play_known_game(known => {
    known.play_round(1)
    tabs = known.crew().map(player => known.open_tab(player))
    bos = tabs[1]
    expect not bos.is_visible("Pin C for the crew") and bos.is_visible("Nothing is pinned.")
    bos.click("1 spot at (-2, 1)")
    bos.click("C is backward")
    expect pins_in(tabs[0], 1) == []
    bos.click("Pin C for the crew")
    known.play_round(2)
    for tab in tabs {
      expect pins_in(tab, 0) == [] and pins_in(tab, 2) == []
      tab.click(css(".pin-list button", text: "C At (-2, 1), backward After round 1"))
      expect tab.is_visible(role(:img, "C pinned at (-2, 1), backward"))
        and tab.count(css(".pin.backward")) == 1
    }

    bos.click("Share my nudges")
    bos.click("1 spot at (2, 1)")
    bos.click("C is backward")
    for tab in tabs {
      expect pins_in(tab, 0) == ["C pinned at (-2, 0), backward"]
      expect pins_in(tab, 1) == ["C pinned at (-2, 1), backward"]
      expect pins_in(tab, 2) == ["C pinned at (-1, 1), backward"]
    }

    expect tabs.map(tab => tab.count(css(".tag"))) == [0, 1, 0]
    bos.click("Replace C's pin")
    expect pins_in(tabs[0], 2) == ["C pinned at (1, 1), not backward"]

    tabs[0].click("Hide pins")
    expect pins_in(tabs[0], 2) == [] and pins_in(tabs[2], 2).size == 1
    tabs[0].click("Show pins")
    expect pins_in(tabs[0], 2).size == 1
  })
}

test "a pin stays with its seat, and follows only the nudges that were shared"
    with scenarios, test_tabs {
  set_time_limit(2m)
  play_known_game(known => {
    KnownGame { ann, bo: _, cy, id } = known
    known.share(cy)
    known.play_round(1)
    known.pin(cy, 3, 1, -1, 2)
    known.choose(2, [2])
    cy.send(Server.crew.leave(id))
    di = joined("di")
    _ = di.send(Server.crew.join(code_of(ann, id)))
    known.choose(2, [0, 1])
    (anns, dis) = (known.open_tab(ann), known.open_tab(di))
    for tab in [anns, dis] {
      expect pins_in(tab, 0) == ["D pinned at (0, 2), not backward"]
      expect pins_in(tab, 1) == ["D pinned at (-1, 2), not backward"] and pins_in(tab, 2) == []
    }

    dis.click("Share my nudges")
    expect pins_in(anns, 2) == ["D pinned at (-1, 1), not backward"]
    expect ann.send(Server.pooling.unpin(id, 3)) fails e and e.kind is :invalid
    expect cy.send(Server.pooling.unpin(id, 3)) fails e and e.kind is :not_found
    expect not anns.is_visible("Unpin D") and dis.count(css(".tag")) == 0

    dis.click("Unpin D")
    expect pins_in(anns, 1) == []

    // The button has gone, and the shortcuts are still heard.
    dis.press("w")
    expect dis.is_visible("Lock in D up")
  })
}

test "the grid grows to hold a pin that strays" with scenarios, test_tabs {
  play_known_game(known => {
    known.share(known.ann)
    known.pin(known.ann, 0, 0, -2, 0)
    for round in 1..=2 {
      known.ann.send(Server.nudges.choose(known.id, round, 0, :left))
      known.choose(round, [1, 2])
    }

    tab = known.open_tab(known.bo)
    expect pins_in(tab, 2) == ["A pinned at (-4, 0), not backward"]
    expect tab.texts(css(".grid text[x='-160']")) == ["-4"]
  })
}

// Checks that each of these tabs has just these warnings.
fn expect_warnings(tabs: [BrowserTab], lines: [Str]) {
  wait(1s)
  for tab in tabs {
    expect tab.texts(css(".warnings p")).join("\n") == lines.join("\n")
  }
}

test "everyone is told of the earliest clash, until its cause goes" with scenarios, test_tabs {
  set_time_limit(2m)
  play_known_game(known => {
    KnownGame { ann, bo, cy, id: _ } = known
    for player in [copy ann, copy cy] { known.share(player) }
    known.play_round(1)
    tabs = known.crew().map(player => known.open_tab(player))
    known.pin(bo, 2, 1, -2, 1, is_backward: true)
    known.pin(ann, 0, 1, -2, 1)
    expect_warnings(tabs, [
      "In the picture after round 1:",
      "A and C are pinned at (-2, 1), which has 1 spot.",
    ])

    known.share(bo)
    expect_warnings(tabs, [
      "In the first picture:",
      "A and C are pinned at (-2, 0), which has 1 spot.",
    ])
    tabs[2].click("Hide pins")
    tabs[2].click("Show that picture")
    expect tabs[2].texts(css(".when")) == ["First picture"]

    known.pin(ann, 0, 1, 2, 1)
    expect_warnings(tabs, [])

    known.pin(cy, 3, 1, -1, 2)
    known.play_round(2)
    expect pins_in(tabs[0], 2) == [
      "A pinned at (1, 1), not backward",
      "C pinned at (-1, 1), backward",
      "D pinned at (-1, 1), not backward",
    ]
    expect_warnings(tabs, [])
  })
}

test "a wrong pin brings a warning only when the crew could have worked that out"
    with scenarios, test_tabs {
  set_time_limit(2m)
  is_sharing = each(false, true)
  play_known_game(known => {
    KnownGame { ann, bo, cy: _, id } = known
    known.share(ann, is_on: is_sharing)
    known.play_round(1)
    tabs = known.crew().map(player => known.open_tab(player))
    known.pin(ann, 0, 1, -2, 1)
    expect_warnings(tabs, [])

    known.play_round(2)
    no_spot = ["In the picture after round 2:", "A is pinned at (-3, 1), where there's no spot."]
    expect_warnings(tabs, if is_sharing { no_spot[..] } else { [] })

    ann.send(Server.pooling.unpin(id, 0))
    known.pin(ann, 1, 2, 0, -2, is_backward: true)
    expect_warnings(tabs, [])
    known.pin(bo, 2, 2, -1, 1, is_backward: true)
    expect_warnings(tabs, ["2 mirrors are pinned as backward, and the game has 1."])
  })
}

test "each clashing cell in that picture is named" with scenarios, test_tabs {
  play_known_game(known => {
    known.pin(known.cy, 3, 0, 2, 0)
    known.pin(known.bo, 2, 0, 0, -2)
    known.pin(known.ann, 1, 0, 0, -2)
    known.pin(known.ann, 0, 0, 2, 0)
    expect_warnings(
      [known.open_tab(known.bo)],
      [
        "In the first picture:",
        "B and C are pinned at (0, -2), which has 1 spot.",
        "A and D are pinned at (2, 0), which has 1 spot.",
      ],
    )
  })
}

test "pins stay hidden until a reload, and a warning outlasts the game" with scenarios, test_tabs {
  play_known_game(known => {
    known.pin(known.ann, 0, 0, 2, 0)
    known.pin(known.cy, 3, 0, 2, 0)
    tab = known.open_tab(known.bo)
    tab.click("Hide pins")
    known.play_round(1)
    expect pins_in(tab, 0) == []
    tab.reload()
    expect pins_in(tab, 0)
      == ["A pinned at (2, 0), not backward", "D pinned at (2, 0), not backward"]

    known.ann.send(Server.nudges.call_off(known.id))
    expect_warnings(
      [tab],
      ["In the first picture:", "A and D are pinned at (2, 0), which has 1 spot."],
    )
    expect tab.is_visible("Ended early")
  })
}

// Each of the answer's letters in the picture from after `round`, and the cell that it's tied to.
fn letters_in(tab: BrowserTab, round: Int) -> List<Text> {
  tab.type("Picture", "{round}")
  List.filled_by(tab.count(css(".letters .mirror-tag")), i => {
    letter = css(".letters .mirror-tag:nth-child({i + 1})")
    [x1, y1, x2, y2] = ["x1", "y1", "x2", "y2"].map(name => {
      tab.attribute(css(":nth-child({i + 1} of .tie)"), name)?.to_int() else panic("no tie")
    }) else panic("there are four")

    expect tab.attribute(letter, "transform") == "translate({x2} {y2})"
    expect (x2 - x1).abs() <= 20 and (y2 - y1).abs() <= 20
    "{tab.texts(letter)[0]} ({x1 / 40}, {y1 / -40})"
  })
}

test "the answer judges each pin, puts its letters at their spots, and keeps other guesses private"
    with scenarios, test_tabs {
  set_time_limit(2m)
  play_known_game(known => {
    KnownGame { ann, bo, cy, id } = known
    known.play_round(1)
    known.pin(ann, 0, 1, -2, 1)
    known.pin(bo, 2, 1, -2, 1, is_backward: true)
    known.pin(cy, 3, 1, -1, 2, is_backward: true)
    ann.send(Server.guesses.tag(id, 1, 1, 0, -2))
    known.play_round(2)
    tab = known.open_tab(bo)
    expect not tab.received_text().contains("is_right")
    ann.send(Server.nudges.call_off(id))
    wait(1s)

    expect tab.texts(css(".crew-log .entry"))
      == ["A up", "C down", "D left", "A left", "C left", "D down"]
    expect tab.texts(css(".answer td:last-child")) == ["Wrong", "Not pinned", "Right", "Wrong"]
    expect tab.texts(css(".pin-list .mirror")) == ["A", "C", "D"] and pins_in(tab, 1).size == 3
    expect not tab.is_visible("Unpin C") and pins_in(tab, 2) == []
    expect letters_in(tab, 2) == ["A (1, 1)", "B (0, -2)", "C (-1, 1)", "D (-1, 1)"]
    expect letters_in(tab, 0) == ["A (2, 0)", "B (0, -2)", "C (-2, 0)", "D (0, 2)"]
  })
}

test "a rematch begins with nothing shared or pinned" with scenarios, test_tabs {
  play_known_game(known => {
    for player in known.crew() { known.share(player) }
    known.pin(known.ann, 0, 0, 2, 0)
    known.ann.send(Server.nudges.call_off(known.id))
    rematch_ids = known.crew().map(player => player.send(Server.rematch.play_again(known.id)))
    begin(known.ann, rematch_ids[0])
    tab = known.ann.open_tab("/games/{rematch_ids[0]}")
    expect tab.count(css(".crew li")) == 3 and tab.count(css(".sharing, .pin")) == 0
    expect not tab.is_checked("Share my nudges") and tab.is_visible("Nothing is pinned.")
  })
}

// A full crew, who all share. They pin each mirror to one of the first `spot_count` spots.
fn fully_pinned(spot_count: Int) -> (List<TestClient>, Text) {
  (crew, id) = full_lobby()
  begin(crew[0], id)
  for seat, player in crew {
    player.send(Server.pooling.set_sharing(id, true))
    player.send(Server.nudges.choose(id, 1, seat * 3, :right))
  }

  spots = copy progress_of(crew[0], id).pictures[1].spots
  for mirror in 0..18 {
    cell = spots[mirror % min(spot_count, spots.size)].cell
    tag_and_pin(crew[mirror / 3], id, mirror, Tag { after_round: 1, cell }, mirror % 2 == 0)
  }

  (crew, id)
}

// Checks that there are this many shapes, all inside the picture, and that none covers another.
fn expect_readable(tab: BrowserTab, shapes: Str, count: Int) {
  (drawing, boxes) = (tab.bounding_box(css(".sky")), tab.bounding_boxes(css(shapes)))
  expect boxes.size == count
  for i, box in boxes {
    expect box.width >= 10.0 and not boxes[..i].any(other => other.overlaps(box))
    expect drawing.x <= box.x and box.x + box.width <= drawing.x + drawing.width
    expect drawing.y <= box.y and box.y + box.height <= drawing.y + drawing.height
  }
}

test "eighteen pins and a full crew's log can be read on a phone" with scenarios, test_tabs {
  set_time_limit(2m)
  spot_count = each(1, 4, 18)
  play(() => {
    (crew, id) = fully_pinned(spot_count)
    tab = crew[0].open_tab("/games/{id}")
    tab.resize(360, 740)
    wait(1s)
    expect_readable(tab, ".pin circle, .tag polygon", 21)
    cores = tab.bounding_boxes(css(".light .core"))
    expect not tab.bounding_boxes(css(".pin circle")).any(pin => cores.any(it => it.overlaps(pin)))
    expect not tab.overflows_horizontally(css("html, .card, .crew-log td"))

    crew[0].send(Server.nudges.call_off(id))
    wait(1s)
    expect_readable(tab, ".pin circle, .letters polygon", 36)
    expect not tab.overflows_horizontally(css("html, .card"))
  })
}

// Checks that this many clashes are shown, and that each is whole.
fn expect_whole_clashes(tab: BrowserTab, count: Int) {
  (list, lines) = (tab.bounding_box(css(".clashes")), tab.bounding_boxes(css(".clashes p")))
  expect lines.size == count and lines.all(line => line.y + line.height <= list.y + list.height)
}

test "a long list of clashes says how many more there are, and cuts none off on a phone"
    with scenarios, test_tabs {
  set_time_limit(2m)
  (clash_count, more) =
    each<(Int, Text?)>((3, none), (4, "Show 1 more clash"), (6, "Show 3 more clashes"))
  play_with(DiceFirst {}, () => {
    crew = List.filled_by(6, n => joined("player-{n}"))
    id = gather("Orion", crew[0], crew[1..])
    Dice.load([0, 1, 2, 3, 4, 5, 6, 6, 6, 6, 6, 6], backward: [0, 1, 2])
    begin(crew[0], id)

    // Each player pins both of their mirrors to a cell that has one spot.
    lone_spots = progress_of(crew[0], id).pictures[0].spots.filter(spot => spot.count == 1)
    for mirror in 0..clash_count * 2 {
      tag = Tag { after_round: 0, cell: lone_spots[mirror / 2].cell }
      tag_and_pin(crew[mirror / 2], id, mirror, tag, false)
    }

    tab = crew[0].open_tab("/games/{id}")
    tab.resize(360, 740)
    expect_whole_clashes(tab, 3)
    expect tab.texts(css(".clashes button")).first() == more
    if more is some(label) {
      tab.click(label)
      expect_whole_clashes(tab, clash_count)
      tab.click("Show fewer")
      expect_whole_clashes(tab, 3)
    }
  })
}
