import test_tabs { css, open_tab }
import server/scenarios
import ../account { join_by_form, joined }
import ../main { play }
import ../set_up { code_of, gather, names_in }

test "a newcomer follows an invitation, makes an account, and reads the rules"
    with scenarios, test_tabs {
  play(() => {
    ann = joined("ann")
    id = gather("Orion", ann, [])
    tab = open_tab("/join/{code_of(ann, id)}")
    expect tab.has_text(css("main"), "You've been invited")
      and not tab.has_text(css("main"), "Orion")
    join_by_form(tab, "bo")
    tab.click("Take a seat")
    expect names_in(ann, id) == ["ann", "bo"]

    tab.click("How to play")
    expect tab.is_visible("Everyone nudges at once")
    tab.click("Got it")
    tab.click("Sign out")
    expect tab.is_visible("Sign in") and not tab.has_text(css("body"), "Orion")
  })
}
