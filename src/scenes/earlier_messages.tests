// Reading back through a long talk.
import test_tabs { BrowserTab, css, wait }
import server/scenarios { TestClient }
import ../main { play }
import ../nudges { game_for_two }
import ../talk

fn say_numbers(player: TestClient, id: Str, first: Int, last: Int) {
  for n in first..=last { player.send(Server.talk.say(id, "Number {n}.")) }
}

// How far the top of Ann's nth message is below the top of the talk.
fn depth_of(tab: BrowserTab, n: Int) -> F64 {
  tab.bounding_box(css(".message", text: "ann Number {n}.")).y - tab.bounding_box(css(".log")).y
}

fn is_in_view(tab: BrowserTab, n: Int) -> Bool {
  0.0 <= depth_of(tab, n) <= tab.bounding_box(css(".log")).height - 20.0
}

fn scroll_talk(tab: BrowserTab, distance: F64) {
  tab.scroll_by(css(".log"), 0.0, distance)
  wait(1s)
}

test "showing earlier messages keeps my place" with scenarios, test_tabs {
  set_time_limit(2m)
  play(() => {
    (ann, bo, id) = game_for_two()
    say_numbers(ann, id, 1, 250)
    tab = bo.open_tab("/games/{id}")
    scroll_talk(tab, -100_000.0)
    expect is_in_view(tab, 151)

    tab.click("Show earlier messages")
    wait(1s)
    expect is_in_view(tab, 151) and tab.texts(css(".message"))[0] == "ann Number 51."
    scroll_talk(tab, -40.0)
    expect is_in_view(tab, 150)
  })
}
