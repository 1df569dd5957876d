import test_tabs { BrowserTab, css, wait }
import server/scenarios
import ../main { play }
import ../notes
import ../nudges
import ../people { invited }
import ../rematch
import ../set_up { begin, code_of, gather }
import ../talk

// The widest letter, with nowhere to break a line.
fn widest(size: Size) -> Text { "W".repeat(size) }

fn expect_to_fit(tab: BrowserTab) {
  wait(1s)
  expect not tab.overflows_horizontally(css("html, .card, dialog[open]"))
}

test "the longest names and remarks fit on every screen of a game" with scenarios, test_tabs {
  set_time_limit(2m)
  width = each(360, 800, 1280)
  play(() => {
    (ann, bo) = (invited("ann", shown_as: widest(100)).0, invited("bo", shown_as: widest(100)).0)
    id = gather(widest(40), ann, [])
    (anns, bos) = (ann.open_tab("/games/{id}"), bo.open_tab("/join/{code_of(ann, id)}"))
    for tab in [anns, bos] { tab.resize(width, 800) }
    expect_to_fit(bos)

    bos.click("Take a seat")
    ann.send(Server.talk.say(id, widest(300)))
    for tab in [anns, bos] { expect_to_fit(tab) }

    begin(ann, id)
    bo.send(Server.nudges.choose(id, 1, 2, :up))
    bo.send(Server.notes.add(id, widest(300)))
    for tab in [anns, bos] { expect_to_fit(tab) }
    anns.click("Remove {widest(100)}")
    expect_to_fit(anns)

    ann.send(Server.nudges.call_off(id))
    _ = ann.send(Server.rematch.play_again(id))
    expect_to_fit(bos)

    anns.visit("/")
    expect_to_fit(anns)
  })
}
