// A name in Hebrew or Arabic mustn't reorder what's around it.
import test_tabs { BrowserTab, css, wait }
import server/scenarios
import ../account { joined, signed_in }
import ../main { play }
import ../nudges
import ../people { invited }
import ../rematch
import ../set_up { begin, code_of, gather }
import ../talk

// A message that's caught up in its author's name pushes some of the name to the right. So the name
// has to start each line, and be as wide beside a long message as beside a short one.
fn expect_names_first(tab: BrowserTab, seat: Int) {
  left = tab.bounding_boxes(css(".message"))[0].x
  names = tab.bounding_boxes(css(".message b.seat-{seat}"))
  expect names.size == 2 and names.all(it => it.x == left and it.width == names[0].width)
}

const messages: List<Text> = ["(2, -1) is mine", "1, 3 is mine"]

test "the talk has a name in Hebrew or Arabic first, and then its message"
    with scenarios, test_tabs {
  play(() => {
    (ann, friends) =
      (joined("ann"), [invited("dana", shown_as: "דנה").0, invited("ali", shown_as: "علي").0])
    id = gather("Orion", ann, friends)
    for friend in friends {
      for message in messages { friend.send(Server.talk.say(id, message)) }
    }

    tab = ann.open_tab("/games/{id}")
    expect tab.texts(css(".message"))
      == ["דנה (2, -1) is mine", "דנה 1, 3 is mine", "علي (2, -1) is mine", "علي 1, 3 is mine"]
    for seat in [1, 2] { expect_names_first(tab, seat) }
  })
}

// The characters that open or close a run of one direction, or end a paragraph, and some others.
const oddities: List<Text> = [
  "", "1", "(", "\n", "\u{85}", "\u{200f}", "\u{2029}", "\u{202b}", "\u{202c}", "\u{202e}",
  "\u{2066}", "\u{2067}", "\u{2068}", "\u{2069}",
]

test "no name reaches into its message, whatever it has in it" with scenarios, test_tabs {
  set_time_limit(2m)
  play(() => {
    ann = joined("ann")
    for i, oddity in oddities {
      friend = invited("friend{i}", shown_as: "Di{oddity}\u{202e}דנה").0
      id = gather("Orion", ann, [copy friend])
      for message in messages { friend.send(Server.talk.say(id, message)) }
      tab = ann.open_tab("/games/{id}")
      expect_names_first(tab, 1)
      tab.close()
    }
  })
}

const hebrew_name = "דנה"

// The elements that are laid out apart from any other words.
const own_boxes = "h1, h3, th, td, .account span, .list b, .who b, .message b"

// A name is safe if it has a box to itself, or is between Unicode's marks for an isolate.
fn expect_set_apart(tab: BrowserTab) {
  wait(1s)
  all_text = "{tab.title()} {tab.texts(css("body"))[0]}"
  in_title = if tab.title() == hebrew_name { 1 } else { 0 }
  bare = all_text.replace("\u{2068}{hebrew_name}\u{2069}", "").split_text(hebrew_name).size - 1
  expect all_text.contains(hebrew_name)
    and bare == in_title + tab.texts(css(own_boxes, text: hebrew_name)).size
}

test "every screen sets a player's or a game's name apart from the words around it"
    with scenarios, test_tabs {
  set_time_limit(2m)
  play(() => {
    [ann, bo, cy] = ["ann", "bo", "cy"].map(it => invited(it, shown_as: hebrew_name).0)
      else panic("there are three")
    id = gather(hebrew_name, ann, [copy cy])
    ann.send(Server.talk.say(id, "Hello"))
    (anns, bos) = (ann.open_tab("/games/{id}"), bo.open_tab("/join/{code_of(ann, id)}"))
    expect_set_apart(bos)
    bos.click("Take a seat")
    for tab in [anns, bos, ann.open_tab("/")] { expect_set_apart(tab) }

    begin(ann, id)
    bo.send(Server.nudges.choose(id, 1, 4, :up))
    for tab in [anns, bos] { expect_set_apart(tab) }
    for button in [1, 2] {
      anns.click(css(".crew li:last-child .mate-buttons button:nth-child({button})"))
      expect_set_apart(anns)
      anns.press("escape")
      wait(1s)
    }

    ann.send(Server.nudges.call_off(id))
    _ = ann.send(Server.rematch.play_again(id))
    for tab in [bos, bo.open_tab("/"), signed_in("admin").open_tab("/people")] {
      expect_set_apart(tab)
    }
  })
}
