// A played nudge can't be taken back, and people who are chatting don't always notice that their
// cursor has left the box.
import test_tabs { wait }
import server/scenarios
import ../main { play }
import ../nudges { game_for_two, progress_of }

const alphabet = "abcdefghijklmnopqrstuvwxyz123.,?"

type Letter = Int where 0 <= it < alphabet.size
type Word = List<Letter> where 1 <= it.size <= 5
type Sentence = List<Word> where 1 <= it.size <= 4

test "nothing that's typed outside a box locks in a nudge" (sentence: Sentence)
    with scenarios, test_tabs {
  set_time_limit(2m)
  last_clicked = each("", "Send", "Add note", "Mirror D", "Nudge up")
  play(() => {
    (_, bo, id) = game_for_two()
    tab = bo.open_tab("/games/{id}")
    for field in ["Message", "New note"] { tab.type(field, "Hello") }
    if last_clicked.is_empty() { tab.reload() } else { tab.click(last_clicked) }
    wait(1s)
    for i, word in sentence {
      for letter in word { tab.press(alphabet[letter..letter + 1]) }
      tab.press(if i + 1 < sentence.size { "space" } else { "enter" })
      expect progress_of(bo, id).my_choice is none
    }
  })
}
