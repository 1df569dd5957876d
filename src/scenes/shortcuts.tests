// The board hears a key only if the focus is inside it, or nowhere.
import test_tabs { wait }
import server/scenarios
import ../main { play }
import ../nudges { game_for_two, progress_of }

test "the shortcuts rest while How to play is open, and work once it's closed"
    with scenarios, test_tabs {
  play(() => {
    (_, bo, id) = game_for_two()
    tab = bo.open_tab("/games/{id}")
    tab.click("How to play")
    tab.press("w")
    tab.click("Got it")
    expect tab.is_visible("Pick a direction")
    tab.press("w")
    expect tab.is_visible("Lock in C up")

    wait(1s)
    tab.click("How to play")
    for key in ["s", "shift+enter"] { tab.press(key) }
    wait(1s)
    expect tab.is_visible("Lock in C up") and progress_of(bo, id).my_choice is none
  })
}
