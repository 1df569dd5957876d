// A player changes their mind before the server has answered their first press.
import test_tabs { BrowserTab, css, wait }
import server/scenarios
import ../../share/setup { Difficulty, mirror_name }
import ../../share/sky { Direction }
import ../account { joined, signed_in }
import ../deal { Dice, LoadedDice }
import ../games
import ../guesses
import ../known_game { KnownGame, play_known_game }
import ../main { play }
import ../notes
import ../nudges
import ../people { invited }
import ../puzzle { at, nudge }
import ../set_up { game_for_two, gather, progress_of }

with Dice = LoadedDice()

// How the connection treats the first press.
type Connection = slow | offline | slow_reply | lost_reply

fn begin_trouble(tab: BrowserTab, connection: Connection) {
  match connection {
    :slow => tab.set_network(:late_request(3s))
    :offline => tab.set_network(:offline)
    :slow_reply => tab.set_network(:late_reply(3s))
    :lost_reply => tab.set_network(:lost_reply(1))
  }
}

fn wait_out_trouble(tab: BrowserTab) {
  wait(10s)
  tab.set_network(:ok)
  wait(1m)
}

const lock_in_button = css(".nudge-card .primary")

test "a nudge that's being sent stays on the screen, and is the one that's played"
    with scenarios, test_tabs {
  set_time_limit(2m)
  (connection, by_keys, is_last) = (each(Connection.all), each(false, true), each(false, true))
  play(() => {
    (ann, bo, id) = game_for_two()
    if is_last { bo.send(Server.nudges.choose(id, 1, 2, :up)) }
    tab = ann.open_tab("/games/{id}")
    begin_trouble(tab, connection)
    for (key, button) in [("w", "Nudge up"), ("s", "Nudge down")] {
      if by_keys { tab.press(key) } else if tab.is_enabled(button) { tab.click(button) }
      expect tab.texts(lock_in_button) == ["Lock in A up"]
      if by_keys { tab.press("shift+enter") } else { tab.click(lock_in_button) }
      expect tab.attribute(lock_in_button, "aria-busy") == "true"
    }

    wait_out_trouble(tab)
    if not is_last { bo.send(Server.nudges.choose(id, 1, 2, :up)) }
    wait(1s)
    played = progress_of(ann, id)
    expect played.my_nudges == [nudge(0, :up)] and played.has_chosen == [false, false]
    expect tab.is_visible("Pick a direction") and not tab.is_visible("Dismiss")
  })
}

test "the last press in the lobby counts" with scenarios, test_tabs {
  play(() => {
    (ann, bo) = (joined("ann"), joined("bo"))
    id = gather("Orion", ann, [copy bo])
    (anns, bos) = (ann.open_tab("/games/{id}"), bo.open_tab("/games/{id}"))
    for (first, second) in [
      ("Deep field", "Dark matter"),
      ("Give bo 3 mirrors", "Give bo 1 mirror"),
    ] {
      begin_trouble(anns, :slow)
      for button in [first, second, first] {
        anns.click(button)
        wait(600ms)
      }

      wait_out_trouble(anns)
      expect anns.attribute(first, "aria-pressed") == "true"
    }

    expect bos.texts(css(".instrument h2")) == ["Deep field"]
    expect bos.texts(css("[aria-label=Crew] .mirrors")) == ["A B", "C D E"]
  })
}

data Attempt { mirror: Int where 0 <= it <= 1, direction: Direction, by_keys: Bool }
type Attempts = List<Attempt> where 2 <= it.size <= 6

table key_for(direction: Direction) -> Str {
  :up    => "w"
  :left  => "a"
  :down  => "s"
  :right => "d"
}

// Presses the key or the button, as far as the page allows.
fn Attempt.press(self, tab: BrowserTab, key: Str, button: Str) {
  if @by_keys { tab.press(key) } else if tab.is_enabled(button) { tab.click(button) }
}

test "each round gets the last nudge that the page offered in it" (
  attempts: Attempts,
  connection: Connection,
  is_last: Bool,
) with scenarios, test_tabs {
  set_time_limit(2m)
  play(() => {
    (ann, bo, id) = game_for_two()
    if is_last { bo.send(Server.nudges.choose(id, 1, 2, :up)) }
    tab = ann.open_tab("/games/{id}")
    begin_trouble(tab, connection)
    var offered = Map<Text, Text>()  // by the round that's shown
    for attempt in attempts {
      // A step waits for any reply that's on its way, so the round is read only after this one.
      attempt.press(tab, "{attempt.mirror + 1}", "Mirror {mirror_name(attempt.mirror)}")
      round = copy tab.texts(css(".score dd"))[0]
      if tab.is_visible("Change my nudge") {
        tab.click("Change my nudge")
        _ = offered.swap_remove(round)
      }

      attempt.press(tab, key_for(attempt.direction), "Nudge {attempt.direction.name}")
      if tab.texts(lock_in_button).first() is some(offer) {
        offered[round] = offer
        attempt.press(tab, "shift+enter", lock_in_button)
      }

      wait(600ms)
    }

    wait_out_trouble(tab)
    var kept = progress_of(ann, id).my_nudges
    if progress_of(ann, id).my_choice is some(choice) { kept.push(choice) }
    expect offered.values()
      == kept.map(it => "Lock in {mirror_name(it.mirror)} {it.direction.name}")
  })
}

// Makes every series of three presses on buttons that set one thing, and passes `check` the places
// of those that were pressed. A choice is among the buttons that the page offers at that moment.
fn dither(tab: BrowserTab, buttons: [Text], check: fn([Int])) {
  size = buttons.size
  for series in 0..size.pow(3) {
    wait(1s)
    tab.set_network(:late_request(3s))
    var pressed = List<Int>()
    for pick in [series % size, series / size % size, series / size / size] {
      offered = List.filled_by(size, i => i).filter(i => tab.is_visible(buttons[i]))
      place = offered[pick % offered.size]
      tab.click(buttons[place])
      pressed.push(place)
      wait(600ms)
    }

    wait(3s)
    check(pressed)
  }
}

test "the last press decides the difficulty, and a player's mirrors" with scenarios, test_tabs {
  set_time_limit(3m)
  play(() => {
    ann = joined("ann")
    id = gather("Orion", ann, [joined("bo")])
    tab = ann.open_tab("/games/{id}")
    dither(tab, ["First light", "Deep field", "Dark matter"], pressed => {
      expect ann.send(Server.games.show(id)).difficulty == Difficulty.all[pressed[2]]
    })

    dither(tab, ["Give bo 1 mirror", "Give bo 2 mirrors", "Give bo 3 mirrors"], pressed => {
      expect ann.send(Server.games.show(id)).crew[1].mirrors.size == pressed[2] + 1
    })
  })
}

test "the last press decides a tag" with scenarios, test_tabs {
  set_time_limit(3m)
  play_known_game(known => {
    buttons: [Text] = ["Untag A", "1 spot at (2, 0)", "1 spot at (0, -2)"]
    dither(known.open_tab(known.ann), buttons, pressed => {
      expect known.ann.send(Server.notes.mine(known.id)).guesses[0].tag?.cell
        == [none, some(at(2, 0)), some(at(0, -2))][pressed[2]]
    })
  })
}

test "the last press decides a pin" with scenarios, test_tabs {
  set_time_limit(3m)
  play_known_game(known => {
    pin_and_retag(known)
    tab = known.open_tab(known.ann)
    dither(tab, ["Unpin A", "Replace A's pin"], pressed => {
      expect progress_of(known.ann, known.id).pool.pin_on(0)?.tag.cell
        == [none, some(at(2, 0))][pressed[2]]

      // Without the reload, the next pin would be refused, since the guess changed elsewhere.
      pin_and_retag(known)
      tab.reload()
    })
  })
}

// Ann's pin of A is then out of date, so she can either replace it or remove it.
fn pin_and_retag(known: KnownGame) {
  known.pin(known.ann, 0, 0, 0, 2)
  known.ann.send(Server.guesses.tag(known.id, 0, 0, 2, 0))
}

test "every press of a switch counts" with scenarios, test_tabs {
  set_time_limit(3m)
  play_known_game(known => {
    var are_on = [false, false]
    dither(known.open_tab(known.ann), ["A is backward", "Share my nudges"], pressed => {
      for place in pressed { are_on[place] = not are_on[place] }
      expect known.ann.send(Server.notes.mine(known.id)).guesses[0].is_backward == are_on[0]
      expect progress_of(known.ann, known.id).pool.seats[0].is_on == are_on[1]
    })
  })
}

test "the last press decides a role" with scenarios, test_tabs {
  set_time_limit(3m)
  play(() => {
    (_, admin) = (invited("ann"), signed_in("admin"))
    roles = ["member", "staff", "admin"]
    dither(admin.open_tab("/people"), roles.map(it => "Make ann@example.com {it}"), pressed => {
      expect admin.send(Server.people.list())[1].role.name == roles[pressed[2]]
    })
  })
}

test "a double click sets a switch or a role once" with scenarios, test_tabs {
  is_slow = each(false, true)
  play_known_game(known => {
    (_, admin) = (invited("di"), signed_in("admin"))
    for (tab, button) in [
      (known.open_tab(known.ann), "A is backward"),
      (admin.open_tab("/people"), "Make di@example.com staff"),
    ] {
      if is_slow { begin_trouble(tab, :slow) }
      tab.double_click(button)
      wait(10s)
    }

    expect known.ann.send(Server.notes.mine(known.id)).guesses[0].is_backward
    expect admin.send(Server.people.list()).last()?.role == :staff
  })
}

test "a game starts with the settings that are shown, and a later one is refused aloud"
    with scenarios, test_tabs {
  play(() => {
    ann = joined("ann")
    id = gather("Orion", ann, [joined("bo")])
    tab = ann.open_tab("/games/{id}")
    begin_trouble(tab, :slow)
    for button in ["Deep field", "Give bo 3 mirrors"] {
      tab.click(button)
      expect tab.attribute(button, "aria-pressed") == "true"
    }

    for button in ["Start the game", "Dark matter"] { tab.click(button) }
    wait(10s)
    lineup = ann.send(Server.games.show(id)).lineup
    expect lineup.difficulty == :tricky and lineup.mirror_counts == [2, 3]
    expect tab.is_visible("Pick a direction")
    expect tab.has_text(css("body"), "This game has already started.")
  })
}

test "a pin is the guess that's shown, even before that's answered" with scenarios, test_tabs {
  play_known_game(known => {
    known.ann.send(Server.guesses.tag(known.id, 0, 0, 2, 0))
    tab = known.open_tab(known.ann)
    begin_trouble(tab, :slow)
    for button in ["A is backward", "Pin A for the crew"] { tab.click(button) }
    wait(10s)
    expect progress_of(known.ann, known.id).pool.pin_on(0)?.is_backward == true
  })
}

test "a nudge that can't be sent is given back, with a notice" with scenarios, test_tabs {
  play(() => {
    (ann, _, id) = game_for_two()
    tab = ann.open_tab("/games/{id}")
    begin_trouble(tab, :offline)
    for key in ["w", "shift+enter"] { tab.press(key) }
    wait(1m)
    wait_out_trouble(tab)
    expect progress_of(ann, id).my_choice is none and tab.is_visible("Dismiss")

    for key in ["s", "shift+enter"] { tab.press(key) }
    expect progress_of(ann, id).my_choice == nudge(0, :down)
  })
}

test "taking a nudge back too late for its round is refused aloud" with scenarios, test_tabs {
  play(() => {
    (ann, bo, id) = game_for_two()
    ann.send(Server.nudges.choose(id, 1, 0, :up))
    tab = ann.open_tab("/games/{id}")
    begin_trouble(tab, :slow)
    tab.click("Change my nudge")
    bo.send(Server.nudges.choose(id, 1, 2, :up))
    wait(10s)
    expect tab.has_text(css("body"), "The crew is on another round now.")
    expect tab.is_visible("You nudged A up") and tab.is_visible("Pick a direction")
  })
}
