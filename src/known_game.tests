// A game whose deal is known, for scenes that say where each spot is. A file that uses it needs the
// line `with Dice = LoadedDice()`.
import test_tabs { BrowserTab }
import server/scenarios { TestClient }
import ../share/guess { Tag }
import ../share/sky { Direction, Nudge }
import ./account { joined }
import ./deal { Dice, DiceFirst }
import ./extra_time
import ./lobby
import ./main { play_with }
import ./nudges
import ./pooling
import ./puzzle { at, nudge }
import ./set_up { begin, gather, id_in_seat, tag_and_pin }

// Ann hosts, and holds A and B. Bo holds C, which is the only backward mirror, and Cy holds D.
// There are 14 rounds, and these are the ones that `play_round` plays.
//
//   Picture   Nudges                    A        B         C         D
//   First                               (2, 0)   (0, -2)   (-2, 0)   (0, 2)
//   Round 1   A up, C down, D left      (2, 1)   (0, -2)   (-2, 1)   (-1, 2)
//   Round 2   A left, C left, D down    (1, 1)   (0, -2)   (-1, 1)   (-1, 1)
//   Round 3   B up, C up, D right       (1, 1)   (0, -1)   (-1, 0)   (0, 1)
pub data KnownGame { ann: TestClient, bo: TestClient, cy: TestClient, id: Text }

pub fn play_known_game(scene: fn(KnownGame)) {
  play_with(DiceFirst {}, () => {
    (ann, bo, cy) = (joined("ann"), joined("bo"), joined("cy"))
    id = gather("Orion", ann, [copy bo, copy cy])
    for seat in [1, 2] {
      ann.send(Server.lobby.give_mirrors(id, id_in_seat(ann, id, seat), 1))
    }

    Dice.load([0, 3, 2, 1], backward: [2])
    begin(ann, id)
    scene(KnownGame { ann, bo, cy, id })
  })
}

pub fn KnownGame.crew(self) -> List<TestClient> { [copy @ann, copy @bo, copy @cy] }

pub fn KnownGame.open_tab(self, player: TestClient) -> BrowserTab {
  player.open_tab("/games/{@id}")
}

// ## Playing rounds

fn KnownGame.lock_in(self, round: Int, seat: Int, chosen: Nudge) {
  @crew()[seat].send(Server.nudges.choose(@id, round, chosen.mirror, chosen.direction))
}

// Locks in the table's nudge for each of these seats.
pub fn KnownGame.choose(self, round: Int, seats: [Int]) {
  rounds = [
    [nudge(0, :up), nudge(2, :down), nudge(3, :left)],
    [nudge(0, :left), nudge(2, :left), nudge(3, :down)],
    [nudge(1, :up), nudge(2, :up), nudge(3, :right)],
  ]
  for seat in seats { @lock_in(round, seat, rounds[round - 1][seat]) }
}

pub fn KnownGame.play_round(self, round: Int) { @choose(round, [0, 1, 2]) }

// In each odd round everyone nudges a mirror up, and in each even round they undo that.
pub fn KnownGame.dawdle(self, first: Int, last: Int) {
  for round in first..=last {
    way = if round % 2 == 1 { Direction.up } else { :down }
    for seat, mirror in [0, 2, 3] { @lock_in(round, seat, nudge(mirror, way)) }
  }
}

// Plays one round of a game that's won in round `last`, which has to be even.
pub fn KnownGame.play_to_win_in(self, last: Int, round: Int) {
  if round <= last - 4 { return @dawdle(round, round) }
  way_home = [
    [nudge(0, :left), nudge(2, :left), nudge(3, :down)],
    [nudge(0, :left), nudge(2, :left), nudge(3, :down)],
    [nudge(1, :up), nudge(2, :up), nudge(3, :up)],
    [nudge(1, :up), nudge(2, :down), nudge(3, :down)],
  ]
  for seat, chosen in way_home[round - (last - 3)] { @lock_in(round, seat, chosen) }
}

// ## Other presses

// Ann presses Add 4 rounds on a screen that shows this many.
pub fn KnownGame.press_add(self, shown_limit: Int) {
  @ann.send(Server.extra_time.add_rounds(@id, shown_limit))
}

pub fn KnownGame.share(self, player: TestClient, is_on: Bool = true) {
  player.send(Server.pooling.set_sharing(@id, is_on))
}

// Tags the spot at (x, y) in the picture from after `round`, and pins that guess.
pub fn KnownGame.pin(
  self,
  player: TestClient,
  mirror: Int,
  round: Int,
  x: Int,
  y: Int,
  is_backward: Bool = false,
) {
  tag_and_pin(player, @id, mirror, Tag { after_round: round, cell: at(x, y) }, is_backward)
}
