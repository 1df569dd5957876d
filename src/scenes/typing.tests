// A played nudge can't be taken back, and people who are chatting don't always notice that their
// cursor has left the box.
import test_tabs { BrowserTab, wait }
import server/scenarios
import ../main { play }
import ../set_up { game_for_two, progress_of }

const alphabet = "abcdefghijklmnopqrstuvwxyz123.,?"

type Letter = Int where 0 <= it < alphabet.size
type Word = List<Letter> where 1 <= it.size <= 5
type Sentence = List<Word> where 1 <= it.size <= 4

fn type_out(tab: BrowserTab, sentence: Sentence) {
  for i, word in sentence {
    for letter in word { tab.press(alphabet[letter..letter + 1]) }
    tab.press(if i + 1 < sentence.size { "space" } else { "enter" })
  }
}

test "nothing that's typed outside a box locks in a nudge" (sentence: Sentence)
    with scenarios, test_tabs {
  set_time_limit(2m)
  play(() => {
    (_, bo, id) = game_for_two()
    tab = bo.open_tab("/games/{id}")
    type_out(tab, sentence)
    expect progress_of(bo, id).my_choice is none

    // A click leaves the focus on its button.
    for button in ["Send", "Add note", "Mirror D", "Nudge up"] {
      for field in ["Message", "New note"] { tab.type(field, "Hello") }
      tab.click(button)
      wait(1s)
      type_out(tab, sentence)
      expect progress_of(bo, id).my_choice is none
    }
  })
}
