// A player changes their mind before the server has answered their first press.
import test_tabs { BrowserTab, css, wait }
import server/scenarios
import ../account { joined }
import ../crew { gather }
import ../main { play }
import ../nudges { game_for_two, progress_of }
import ../puzzle { nudge }

// How the connection treats the first press.
type Connection = slow | offline

fn begin_trouble(tab: BrowserTab, connection: Connection) {
  match connection {
    :slow => tab.set_network(:late_request(3s))
    :offline => tab.set_network(:offline)
  }
}

fn wait_out_trouble(tab: BrowserTab) {
  wait(10s)
  tab.set_network(:ok)
  wait(1m)
}

const lock_in_button = css(".nudge-card .primary")

test "a nudge that's being sent stays on the screen, and is the one that's played"
    with scenarios, test_tabs {
  set_time_limit(2m)
  (connection, by_keys, is_last) = (each(Connection.all), each(false, true), each(false, true))
  play(() => {
    (ann, bo, id) = game_for_two()
    if is_last { bo.send(Server.nudges.choose(id, 1, 2, :up)) }
    tab = ann.open_tab("/games/{id}")
    begin_trouble(tab, connection)
    for (key, button) in [("w", "Nudge up"), ("s", "Nudge down")] {
      if by_keys { tab.press(key) } else if tab.is_enabled(button) { tab.click(button) }
      expect tab.texts(lock_in_button) == ["Lock in A up"]
      if by_keys { tab.press("shift+enter") } else { tab.click(lock_in_button) }
      expect tab.attribute(lock_in_button, "aria-busy") == "true"
    }

    wait_out_trouble(tab)
    if not is_last { bo.send(Server.nudges.choose(id, 1, 2, :up)) }
    wait(1s)
    played = progress_of(ann, id)
    expect played.my_nudges == [nudge(0, :up)] and played.has_chosen == [false, false]
    expect tab.is_visible("Pick a direction") and not tab.is_visible("Dismiss")
  })
}

test "the last press in the lobby counts" with scenarios, test_tabs {
  play(() => {
    (ann, bo) = (joined("ann"), joined("bo"))
    id = gather("Orion", ann, [copy bo])
    (anns, bos) = (ann.open_tab("/games/{id}"), bo.open_tab("/games/{id}"))
    for (first, second) in [
      ("Deep field", "Dark matter"),
      ("Give bo 3 mirrors", "Give bo 1 mirror"),
    ] {
      begin_trouble(anns, :slow)
      for button in [first, second, first] {
        anns.click(button)
        wait(600ms)
      }

      wait_out_trouble(anns)
      expect anns.attribute(first, "aria-pressed") == "true"
    }

    expect bos.texts(css(".instrument h2")) == ["Deep field"]
    expect bos.texts(css("[aria-label=Crew] .mirrors")) == ["A B", "C D E"]
  })
}
