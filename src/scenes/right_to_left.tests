// A name in Hebrew or Arabic mustn't reorder what's around it.
import test_tabs { BrowserTab, css }
import server/scenarios
import ../account { joined }
import ../crew { gather }
import ../main { play }
import ../people { invited }
import ../talk

// A message that's caught up in its author's name pushes some of the name to the right. So the name
// has to start each line, and be as wide beside a long message as beside a short one.
fn expect_names_first(tab: BrowserTab, seat: Int) {
  left = tab.bounding_boxes(css(".message"))[0].x
  names = tab.bounding_boxes(css(".message b.seat-{seat}"))
  expect names.size == 2 and names.all(it => it.x == left and it.width == names[0].width)
}

const messages: List<Text> = ["(2, -1) is mine", "1, 3 is mine"]

test "the talk has a name in Hebrew or Arabic first, and then its message"
    with scenarios, test_tabs {
  play(() => {
    (ann, friends) =
      (joined("ann"), [invited("dana", shown_as: "דנה").0, invited("ali", shown_as: "علي").0])
    id = gather("Orion", ann, friends)
    for friend in friends {
      for message in messages { friend.send(Server.talk.say(id, message)) }
    }

    tab = ann.open_tab("/games/{id}")
    expect tab.texts(css(".message"))
      == ["דנה (2, -1) is mine", "דנה 1, 3 is mine", "علي (2, -1) is mine", "علي 1, 3 is mine"]
    for seat in [1, 2] { expect_names_first(tab, seat) }
  })
}
