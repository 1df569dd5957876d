// Reading back through a long talk.
import test_tabs { BrowserTab, css, wait }
import server/scenarios { TestClient }
import ../main { play }
import ../set_up { game_for_two, play_round }
import ../talk

fn say_numbers(player: TestClient, id: Str, first: Int, last: Int) {
  for n in first..=last { player.send(Server.talk.say(id, "Number {n}.")) }
}

// How far the top of Ann's nth message is below the top of the talk.
fn depth_of(tab: BrowserTab, n: Int) -> F64 {
  tab.bounding_box(css(".message", text: "ann Number {n}.")).y - tab.bounding_box(css(".log")).y
}

fn is_in_view(tab: BrowserTab, n: Int) -> Bool {
  0.0 <= depth_of(tab, n) <= tab.bounding_box(css(".log")).height - 20.0
}

fn scroll_talk(tab: BrowserTab, distance: F64) {
  tab.scroll_by(css(".log"), 0.0, distance)
  wait(1s)
}

test "showing earlier messages keeps my place" with scenarios, test_tabs {
  set_time_limit(2m)
  play(() => {
    (ann, bo, id) = game_for_two()
    say_numbers(ann, id, 1, 250)
    tab = bo.open_tab("/games/{id}")
    scroll_talk(tab, -100_000.0)
    expect is_in_view(tab, 151)

    tab.click("Show earlier messages")
    wait(1s)
    expect is_in_view(tab, 151) and tab.texts(css(".message"))[0] == "ann Number 51."
    scroll_talk(tab, -40.0)
    expect is_in_view(tab, 150)
  })
}

type Interruption = new_message | new_round | earlier | earlier_twice | earlier_slowly

test "nothing moves the message that I've scrolled back to" with scenarios, test_tabs {
  set_time_limit(2m)
  (interruption, width) = (each(Interruption.all), each(360, 1280))
  play(() => {
    (ann, bo, id) = game_for_two()
    say_numbers(ann, id, 1, 210)
    tab = bo.open_tab("/games/{id}")
    tab.resize(width, 800)
    tab.focus(css(".log"))  // On a phone, this scrolls the page down to it.
    scroll_talk(tab, -100_000.0)
    var reading = 111
    if interruption is :earlier_twice {
      tab.click("Show earlier messages")
      scroll_talk(tab, -100_000.0)
      reading = 11
    }

    (depth, log_top) = (depth_of(tab, reading), tab.bounding_box(css(".log")).y)
    match interruption {
      :new_message => say_numbers(ann, id, 211, 212)
      :new_round => play_round([copy ann, bo], id, 1)
      :earlier | :earlier_twice => tab.click("Show earlier messages")
      :earlier_slowly => {
        tab.set_network(:late_reply(2s), only: "talk/latest")
        tab.click("Show earlier messages")
        expect is_in_view(tab, reading)
        say_numbers(ann, id, 211, 212)
      }
    }

    // A browser scrolls by whole pixels.
    wait(5s)
    expect (depth_of(tab, reading) - depth).abs() <= 1.0
    expect (tab.bounding_box(css(".log")).y - log_top).abs() <= 1.0

    // No message is missing, and sending one still goes back to the end.
    tab.type("Message", "Done")
    tab.click("Send")
    wait(1s)
    shown = tab.texts(css(".message"))
    (first, last) = match interruption {
      :new_message => (111, 212)
      :new_round => (111, 210)
      :earlier => (11, 210)
      :earlier_twice => (1, 210)
      :earlier_slowly => (11, 212)
    }

    expect shown[..shown.size - 1]
      == List.filled_by(last - first + 1, n => "ann Number {first + n}.")
    expect is_in_view(tab, last)
  })
}
