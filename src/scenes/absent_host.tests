// People stop playing without a word, and the host is no exception.
import test_tabs { wait }
import server/scenarios
import ../account { joined }
import ../crew { gather }
import ../lobby { begin }
import ../main { play }
import ../nudges

test "when the host goes away, another player can open her seat" with scenarios, test_tabs {
  play(() => {
    (ann, bo, cy) = (joined("ann"), joined("bo"), joined("cy"))
    id = gather("Orion", ann, [copy bo, copy cy])
    begin(ann, id)
    bo.send(Server.nudges.choose(id, 1, 2, :up))
    tab = bo.open_tab("/games/{id}")
    wait(11m)
    tab.click("Take over as host")
    tab.click("Remove ann")
    tab.click("Remove")
    expect tab.is_visible("You chose C up. Waiting for a substitute and cy.")
  })
}
