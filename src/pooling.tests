import tasks
import test_tabs { BrowserTab }
import server/scenarios { TestClient, kill, start }
import ../share/setup { mirror_name }
import ./account { joined }
import ./crew { code_of, gather, id_in_seat }
import ./deal { Dice, DiceFirst, LoadedDice }
import ./lobby { begin }
import ./main { play_with }
import ./nudges { progress_of }
import ./puzzle { nudge }

with Dice = LoadedDice()

// Ann hosts, and holds A and B. Bo holds C, which is the only backward mirror, and Cy holds D.
//
//   Picture   Nudges                    A        B         C         D
//   First                               (2, 0)   (0, -2)   (-2, 0)   (0, 2)
//   Round 1   A up, C down, D left      (2, 1)   (0, -2)   (-2, 1)   (-1, 2)
//   Round 2   A left, C left, D down    (1, 1)   (0, -2)   (-1, 1)   (-1, 1)
//   Round 3   B up, C up, D right       (1, 1)   (0, -1)   (-1, 0)   (0, 1)
pub data KnownGame { ann: TestClient, bo: TestClient, cy: TestClient, id: Text }

pub fn play_known_game(scene: fn(KnownGame)) {
  play_with(DiceFirst {}, () => {
    (ann, bo, cy) = (joined("ann"), joined("bo"), joined("cy"))
    id = gather("Orion", ann, [copy bo, copy cy])
    for seat in [1, 2] {
      ann.send(Server.lobby.give_mirrors(id, id_in_seat(ann, id, seat), 1))
    }

    Dice.load([0, 3, 2, 1], backward: [2])
    begin(ann, id)
    scene(KnownGame { ann, bo, cy, id })
  })
}

pub fn KnownGame.crew(self) -> List<TestClient> { [copy @ann, copy @bo, copy @cy] }

pub fn KnownGame.open_tab(self, player: TestClient) -> BrowserTab {
  player.open_tab("/games/{@id}")
}

// Locks in the table's nudge for each of these seats.
pub fn KnownGame.choose(self, round: Int, seats: [Int]) {
  rounds = [
    [nudge(0, :up), nudge(2, :down), nudge(3, :left)],
    [nudge(0, :left), nudge(2, :left), nudge(3, :down)],
    [nudge(1, :up), nudge(2, :up), nudge(3, :right)],
  ]
  for seat in seats {
    chosen = rounds[round - 1][seat]
    @crew()[seat].send(Server.nudges.choose(@id, round, chosen.mirror, chosen.direction))
  }
}

pub fn KnownGame.play_round(self, round: Int) { @choose(round, [0, 1, 2]) }

pub fn KnownGame.share(self, player: TestClient, is_on: Bool = true) {
  player.send(Server.pooling.set_sharing(@id, is_on))
}

// Each seat's switch and shared nudges, as this player is sent them.
fn KnownGame.shared(self, player: TestClient) -> List<Text> {
  progress_of(player, @id).pool.seats.map(seat => {
    names = seat.nudges.map(it => " {mirror_name(it.mirror)} {it.direction.name}")
    "{if seat.is_on { "on" } else { "off" }}{names.join(",")}"
  })
}

test "turning a switch off shares no more, and takes nothing back" with scenarios {
  play_known_game(known => {
    expect known.shared(known.bo) == ["off", "off", "off"]
    known.share(known.ann)
    known.play_round(1)
    known.choose(2, [0])
    expect known.shared(known.bo) == ["on A up", "off", "off"]

    known.share(known.ann, is_on: false)
    known.choose(2, [1, 2])
    known.share(known.ann, is_on: false)
    known.play_round(3)
    kill()
    start([])
    expect known.shared(known.bo) == ["off A up", "off", "off"]

    known.share(known.ann)
    for player in known.crew() {
      expect known.shared(player) == ["on A up, A left, B up", "off", "off"]
    }
  })
}

test "a seat that's left shares no more until its next player chooses to" with scenarios {
  (is_removed, is_cy_back) = (each(false, true), each(false, true))
  play_known_game(known => {
    KnownGame { ann, bo: _, cy, id } = known
    known.share(cy)
    known.play_round(1)
    known.choose(2, [2])
    if is_removed {
      ann.send(Server.crew.remove(id, id_in_seat(ann, id, 2)))
    } else {
      cy.send(Server.crew.leave(id))
    }

    expect known.share(cy) fails e and e.kind is :not_found
    next = if is_cy_back { copy cy } else { joined("di") }
    _ = next.send(Server.crew.join(code_of(ann, id)))
    known.choose(2, [0, 1])
    expect known.shared(ann) == ["off", "off", "off D left"]

    known.share(next)
    expect known.shared(ann) == ["off", "off", "on D left, D down"]
  })
}

test "when switches are worked as a round is played, every one counts" with scenarios {
  play_known_game(known => {
    known.share(known.ann)
    known.choose(1, [0, 1])
    simulate(only: [], () => {
      _ = tasks.all(
        () => known.share(known.ann, is_on: false),
        () => known.share(known.bo),
        () => known.choose(1, [2]),
      )
      shared = known.shared(known.cy)
      expect shared[0] is "off" | "off A up" and shared[1..] == ["on C down", "off"]

      known.play_round(2)
      expect known.shared(known.cy) == [copy shared[0], "on C down, C left", "off"]
    })
  })
}
