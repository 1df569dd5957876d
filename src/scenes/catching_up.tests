// A game's screen is drawn from several queries, whose replies can be from different moments.
import test_tabs { wait }
import server/scenarios { TestClient }
import ../../share/guess { Tag }
import ../extra_time
import ../guesses
import ../main { play }
import ../notes
import ../nudges
import ../pooling
import ../set_up { game_for_two, progress_of, tag_and_pin }
import ../talk

type Event = round | tag | backward | share | pin | note | message | more_rounds | call_off

fn make_happen(event: Event, ann: TestClient, bo: TestClient, id: Str) {
  pictures = progress_of(bo, id).pictures
  latest = pictures.size - 1
  lit = pictures[latest].spots[0].cell
  match event {
    :round => {
      ann.send(Server.nudges.choose(id, latest + 1, 0, :up))
      bo.send(Server.nudges.choose(id, latest + 1, 2, :left))
    }
    :tag => bo.send(Server.guesses.tag(id, 2, latest, lit.x, lit.y))
    :backward => bo.send(Server.guesses.set_backward(id, 2, true))
    :share => ann.send(Server.pooling.set_sharing(id, true))
    :pin => tag_and_pin(bo, id, 2, Tag { after_round: latest, cell: lit }, true)
    :note => bo.send(Server.notes.add(id, "Hm"))
    :message => ann.send(Server.talk.say(id, "Hello"))
    :more_rounds => ann.send(Server.extra_time.add_rounds(id, 14))
    :call_off => ann.send(Server.nudges.call_off(id))
  }
}

test "a tab that has been away catches up, whichever reply comes last" with scenarios, test_tabs {
  set_time_limit(4m)
  event = each(Event.all)
  slow_query = each("games/show", "notes/mine", "talk/latest")
  play(() => {
    (ann, bo, id) = game_for_two()
    tab = bo.open_tab("/games/{id}")
    tab.hide()
    wait(40s)  // This ends between two of a hidden tab's refreshes.
    make_happen(:round, ann, bo, id)
    make_happen(event, ann, bo, id)
    expect tab.is_visible("First picture")

    tab.set_network(:late_reply(3s), only: slow_query)
    tab.show()
    wait(10s)
    expect tab.screen() == bo.open_tab("/games/{id}").screen()
  })
}
