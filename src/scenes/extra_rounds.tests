import test_tabs { BrowserTab, css, wait }
import server/scenarios { kill, start }
import ../account { joined }
import ../deal { Dice, LoadedDice }
import ../extra_time
import ../hosting
import ../known_game { KnownGame, play_known_game }
import ../lobby
import ../main { play }
import ../nudges
import ../rematch
import ../set_up { begin, gather, id_in_seat }

with Dice = LoadedDice()

const button = "Add 4 rounds"

fn round_in(tab: BrowserTab) -> Text {
  wait(1s)
  copy tab.texts(css(".score dd"))[0]
}

test "rounds that are added in the last one let the crew play on, even across a restart"
    with scenarios, test_tabs {
  set_time_limit(2m)
  play_known_game(known => {
    KnownGame { ann, bo, cy, id } = known
    known.dawdle(1, 13)
    bo.send(Server.nudges.choose(id, 14, 2, :left))
    (anns, bos, bos_list) = (known.open_tab(ann), known.open_tab(bo), bo.open_tab("/"))
    expect round_in(bos) == "14 of 14" and bos.count(css(".score .warning")) == 1

    anns.click(button)
    expect round_in(bos) == "14 of 18 (4 extra)" and bos.count(css(".score .warning")) == 0
    expect bos.is_visible("You chose C left. Waiting for ann and cy.")
    expect bos_list.is_visible("Round 14 of 18")

    ann.send(Server.nudges.choose(id, 14, 0, :down))
    cy.send(Server.nudges.choose(id, 14, 3, :down))
    expect round_in(bos) == "15 of 18 (4 extra)" and bos.is_visible("You nudged C left")
    expect bos.is_visible("Pick a direction") and not bos.received_text().contains(`"path":`)

    kill()
    start([])
    expect round_in(known.open_tab(bo)) == "15 of 18 (4 extra)"
  })
}

test "a game is out of rounds after its last extra one, and its rematch has the usual number"
    with scenarios, test_tabs {
  set_time_limit(2m)
  play_known_game(known => {
    known.press_add(14)
    known.dawdle(1, 17)
    tab = known.open_tab(known.ann)
    expect round_in(tab) == "18 of 18 (4 extra)" and tab.is_visible("Pick a direction")

    known.dawdle(18, 18)
    wait(1s)
    expect tab.is_visible("Out of rounds") and not tab.is_visible(button)
    expect tab.count(css(".crew-log tbody tr")) == 18

    tab.click("Play again")
    expect tab.texts(css(".terms dd"))[3] == "14"
    for player in [copy known.bo, copy known.cy] {
      _ = player.send(Server.rematch.play_again(known.id))
    }

    wait(1s)
    tab.click("Start the game")
    expect round_in(tab) == "1 of 14"
  })
}

test "of two screens that show the same number, only one adds rounds" with scenarios, test_tabs {
  play_known_game(known => {
    known.dawdle(1, 2)
    (laptop, phone) = (known.open_tab(known.ann), known.open_tab(known.ann))
    phone.set_network(:late_request(3s))
    phone.click(button)
    laptop.click(button)
    wait(10s)
    phone.set_network(:ok)
    expect phone.has_text(css("body"), "Rounds have just been added.")
    expect round_in(laptop) == "3 of 18 (4 extra)" and round_in(phone) == "3 of 18 (4 extra)"

    phone.click(button)
    for tab in [laptop, phone] {
      expect round_in(tab) == "3 of 22 (8 extra)" and not tab.is_visible(button)
    }

    expect known.press_add(22) fails e and e.kind is :invalid

    // The button has gone, and the shortcuts are still heard.
    phone.press("w")
    expect phone.is_visible("Lock in A up")
  })
}

type Press = double_click | slow_double_click | double_tap | second_held | lost_reply

test "a double click adds 4 rounds, however soon the first is answered" with scenarios, test_tabs {
  set_time_limit(2m)
  (press, width) = (each(Press.all), each(360, 600, 1280))
  play_known_game(known => {
    tab = known.open_tab(known.ann)
    tab.resize(width, 740)

    // Otherwise a pressed button shrinks a little, until some time on the real clock.
    tab.set_reduced_motion(true)
    place = tab.bounding_box(button)
    match press {
      :double_click => tab.double_click(button)
      :slow_double_click => {
        tab.set_network(:late_request(3s))
        tab.double_click(button)
      }
      :double_tap => {
        tab.tap(button)
        wait(200ms)
        expect tab.is_visible("(4 extra)") and tab.bounding_box(button) == place
        tab.tap(button)
      }
      // The button still looks pressed at the end, as it may after any tap on a busy machine.
      :second_held => {
        tab.click(button)
        tab.hover(button)
        tab.pointer_down()
      }
      :lost_reply => {
        tab.set_network(:lost_reply(1))
        tab.click(button)
      }
    }

    wait(1m)
    expect round_in(tab) == "1 of 18 (4 extra)" and tab.bounding_box(button) == place
  })
}

test "the button goes with the host's role, and the limit stays with the game"
    with scenarios, test_tabs {
  play_known_game(known => {
    KnownGame { ann, bo, cy: _, id } = known
    lobby = ann.open_tab("/games/{gather("Lyra", ann, [copy bo])}")
    expect lobby.is_visible("Start the game") and not lobby.is_visible(button)

    (anns, bos) = (known.open_tab(ann), known.open_tab(bo))
    expect not bos.is_visible(button)
    anns.click(button)
    ann.send(Server.hosting.hand_over(id, id_in_seat(ann, id, 1)))
    expect round_in(anns) == "1 of 18 (4 extra)" and not anns.is_visible(button)
    expect known.press_add(18) fails e and e.kind is :forbidden

    bos.click(button)
    expect round_in(bos) == "1 of 22 (8 extra)" and not bos.is_visible(button)
    expect bo.send(Server.extra_time.add_rounds(id, 22)) fails e and e.kind is :invalid
  })
}

test "a win is in extra time only if it comes after the usual last round"
    with scenarios, test_tabs {
  set_time_limit(2m)
  (last, title, took) = each<(Int, Text, Text)>(
    (4, "You won", "4 rounds"),
    (14, "You won", "14 rounds"),
    (16, "You won in extra time", "16 rounds, 2 of them extra"),
    (18, "You won in extra time", "18 rounds, 4 of them extra"),
  )
  play_known_game(known => {
    for round in 1..=last {
      if round == min(13, last) { known.press_add(14) }
      known.play_to_win_in(last, round)
    }

    tab = known.open_tab(known.bo)
    expect tab.texts(css(".ending p")) == [
      title,
      "You gathered every spot into one star in {took}. A crew that knew the answer would have needed 4.",
    ]

    tab.visit("/")
    expect tab.texts(css("tbody tr"))
      == ["Orion {title} {last} First light ann, bo, cy Mar 1, 2027"]
    expect tab.is_visible("1 won of 1")
  })
}

test "the longest game fits a phone, and its log has a row for every round"
    with scenarios, test_tabs {
  set_time_limit(2m)
  play(() => {
    ann = joined("ann")
    id = gather("Orion", ann, [])
    ann.send(Server.lobby.give_mirrors(id, id_in_seat(ann, id, 0), 3))
    begin(ann, id)
    for shown in [20, 24] { ann.send(Server.extra_time.add_rounds(id, shown)) }
    for round in 1..=28 { ann.send(Server.nudges.choose(id, round, 0, :up)) }

    tab = ann.open_tab("/games/{id}")
    tab.resize(360, 740)
    expect round_in(tab) == "28 of 28 (8 extra)" and tab.is_visible("Out of rounds")
    expect tab.texts(css(".crew-log td:first-child")) == List.filled_by(28, n => "{n + 1}")
    expect not tab.overflows_horizontally(css("html, .card"))
  })
}

test "How to play explains extra rounds" with scenarios, test_tabs {
  play_known_game(known => {
    tab = known.open_tab(known.bo)
    tab.click("How to play")
    for words in ["Add 4 rounds, up to 8 extra", "before the last round", "win in extra time"] {
      expect tab.has_text(css("dialog[open]"), words)
    }
  })
}
