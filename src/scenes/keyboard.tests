// Playing by the keyboard.
import test_tabs { BrowserTab, css, wait }
import server/scenarios
import ../account { joined }
import ../main { play }
import ../nudges
import ../set_up { begin, game_for_two, gather, progress_of }

test "a round can be played by the keyboard, but not by typing a message"
    with scenarios, test_tabs {
  play(() => {
    (ann, bo, id) = game_for_two()
    ann.send(Server.nudges.choose(id, 1, 0, :up))
    tab = bo.open_tab("/games/{id}")
    for key in ["2", "a", "shift+enter"] { tab.press(key) }
    expect tab.is_visible("You nudged D left")
    tab.press("q")
    expect tab.is_visible("First picture")
    tab.press_in("Message", "w")
    expect tab.is_visible("Pick a direction")

    tab.click("Nudge up")
    tab.press_in("Message", "shift+enter")
    expect progress_of(bo, id).my_choice is none
  })
}

test "the keys lock in once, and don't press the button that has the focus"
    with scenarios, test_tabs {
  play(() => {
    (ann, bo, id) = game_for_two()
    ann.send(Server.nudges.choose(id, 1, 0, :up))
    tab = bo.open_tab("/games/{id}")
    tab.click("C is backward")
    tab.set_network(:late_request(1500ms))
    for key in ["w", "shift+enter", "shift+enter"] {
      tab.press(key)
      wait(600ms)
    }

    wait(5s)
    expect tab.is_visible("You nudged C up") and tab.is_visible("Pick a direction")
    expect not tab.has_text(css("body"), "another round")
    expect tab.attribute("C is backward", "aria-pressed") == "true"
  })
}

// ## Typing
// A played nudge can't be taken back, and people who are chatting don't always notice that their
// cursor has left the box.

// The game's start takes away the box that Bo was chatting in.
test "chatting on as the game starts doesn't play a nudge" with scenarios, test_tabs {
  play(() => {
    (ann, bo) = (joined("ann"), joined("bo"))
    id = gather("Orion", ann, [copy bo])
    tab = bo.open_tab("/games/{id}")
    tab.type("Message", "ready")
    tab.press("enter")
    begin(ann, id)
    ann.send(Server.nudges.choose(id, 1, 0, :up))
    wait(3s)
    for key in each("g o o d space l u c k", "a enter").split(' ') { tab.press(key) }
    expect progress_of(bo, id).my_nudges == []
  })
}

const alphabet = "abcdefghijklmnopqrstuvwxyz123.,?"

type Letter = Int where 0 <= it < alphabet.size
type Word = List<Letter> where 1 <= it.size <= 5
type Sentence = List<Word> where 1 <= it.size <= 4

fn type_out(tab: BrowserTab, sentence: Sentence) {
  for i, word in sentence {
    for letter in word { tab.press(alphabet[letter..letter + 1]) }
    tab.press(if i + 1 < sentence.size { "space" } else { "enter" })
  }
}

test "nothing that's typed outside a box locks in a nudge" (sentence: Sentence)
    with scenarios, test_tabs {
  set_time_limit(2m)
  play(() => {
    (_, bo, id) = game_for_two()
    tab = bo.open_tab("/games/{id}")
    type_out(tab, sentence)
    expect progress_of(bo, id).my_choice is none

    // A click leaves the focus on its button.
    for button in ["Send", "Add note", "Mirror D", "Nudge up"] {
      for field in ["Message", "New note"] { tab.type(field, "Hello") }
      tab.click(button)
      wait(1s)
      type_out(tab, sentence)
      expect progress_of(bo, id).my_choice is none
    }
  })
}

// ## The focus
// The board hears a key only if the focus is inside it, or nowhere.

test "the shortcuts rest while How to play is open, and work once it's closed"
    with scenarios, test_tabs {
  play(() => {
    (_, bo, id) = game_for_two()
    tab = bo.open_tab("/games/{id}")
    tab.click("How to play")
    tab.press("w")
    tab.click("Got it")
    expect tab.is_visible("Pick a direction")
    tab.press("w")
    expect tab.is_visible("Lock in C up")

    wait(1s)
    tab.click("How to play")
    for key in ["s", "shift+enter"] { tab.press(key) }
    wait(1s)
    expect tab.is_visible("Lock in C up") and progress_of(bo, id).my_choice is none
  })
}

fn expect_keys_to_work(tab: BrowserTab) {
  tab.press("w")
  expect tab.is_visible("Lock in A up")
  tab.press("shift+enter")
  expect tab.has_text(css(".nudge-card"), "You chose A up.") and tab.count(css("dialog[open]")) == 0
}

type Closing = button | escape | click_outside
type GameStart = before_opening | while_open | after_closing

test "the shortcuts work however How to play is closed, and whenever the game starts"
    with scenarios, test_tabs {
  set_time_limit(2m)
  (closing, game_start) = (each(Closing.all), each(GameStart.all))
  play(() => {
    ann = joined("ann")
    id = gather("Orion", ann, [joined("bo")])
    if game_start is :before_opening { begin(ann, id) }
    tab = ann.open_tab("/games/{id}")
    tab.click("How to play")
    if game_start is :while_open { begin(ann, id) }
    wait(2s)
    match closing {
      :button => tab.click("Got it")
      :escape => tab.press("escape")
      :click_outside => {
        tab.point_at(css("dialog[open]"), -20.0, 20.0)
        tab.pointer_down()
        tab.pointer_up()
      }
    }

    if game_start is :after_closing {
      begin(ann, id)
      wait(2s)
    }

    expect_keys_to_work(tab)
  })
}

test "the shortcuts work after anything else that opens over the board" with scenarios, test_tabs {
  set_time_limit(2m)
  (opener, answer) = each<(Text, Text?)>(
    ("Keyboard shortcuts", none),
    ("End game", none),
    ("Remove bo", "Remove"),
    ("Make bo the host", "Make host"),
  )
  play(() => {
    (ann, _, id) = game_for_two()
    tab = ann.open_tab("/games/{id}")
    tab.click(opener)
    if answer is some(button) { tab.click(button) } else { tab.press("escape") }
    expect_keys_to_work(tab)
  })
}

test "closing How to play doesn't scroll a game, and elsewhere goes back to its button"
    with scenarios, test_tabs {
  play(() => {
    (ann, _, id) = game_for_two()
    tab = ann.open_tab("/games/{id}")
    tab.resize(360, 640)
    before = tab.bounding_box(css("h1"))
    for button in ["How to play", "Got it"] { tab.click(button) }
    expect tab.bounding_box(css("h1")) == before

    tab.visit("/")
    for button in ["How to play", "Got it"] { tab.click(button) }
    expect tab.is_focused("How to play")
  })
}
