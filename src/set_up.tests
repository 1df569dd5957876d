// How a scene sets up a game, and asks the server about it. These games are dealt at random.
// known_game.tests has one whose deal is known.
import calls { Seen }
import server/scenarios { TestClient }
import ../share/guess { Guess, Tag }
import ./account { joined }
import ./crew
import ./games
import ./guesses
import ./lobby
import ./nudges
import ./pooling
import ./puzzle { Progress }

// ## Starting a game

// Returns the id of a new game that these friends have joined, in this order.
pub fn gather(name: Str, host: TestClient, friends: [TestClient]) -> Text {
  id = host.send(Server.games.host(name))
  for friend in friends { _ = friend.send(Server.crew.join(code_of(host, id))) }
  id
}

pub fn begin(host: TestClient, id: Str) {
  host.send(Server.lobby.start(Seen.of(host.send(Server.games.show(id)).lineup)))
}

// Ann, the host, holds mirrors 0 and 1, and Bo holds 2 and 3.
pub fn game_for_two() -> (TestClient, TestClient, Text) {
  (ann, bo) = (joined("ann"), joined("bo"))
  id = gather("Orion", ann, [copy bo])
  begin(ann, id)
  (ann, bo, id)
}

// The same, with Cy holding 4 and 5.
pub fn game_for_three() -> (TestClient, TestClient, TestClient, Text) {
  (ann, bo, cy) = (joined("ann"), joined("bo"), joined("cy"))
  id = gather("Orion", ann, [copy bo, copy cy])
  begin(ann, id)
  (ann, bo, cy, id)
}

// Six players with long names and three mirrors each, on Dark matter. The first is the host.
pub fn full_lobby() -> (List<TestClient>, Text) {
  players = List.filled_by(6, n => joined("someone-with-a-long-name-{n}"))
  host = players[0]
  id = gather("Orion", host, players[1..])
  for seat in 0..6 {
    host.send(Server.lobby.give_mirrors(id, id_in_seat(host, id, seat), 3))
  }

  host.send(Server.lobby.set_difficulty(id, :fiendish))
  (players, id)
}

// ## Playing

// Everyone nudges their first mirror up, in a game where they each hold two.
pub fn play_round(players: [TestClient], id: Str, round: Int) {
  for seat, player in players { player.send(Server.nudges.choose(id, round, seat * 2, :up)) }
}

// The host guesses that the first picture's first spot is from their first mirror.
pub fn tag_a_spot(host: TestClient, id: Str) {
  lit = progress_of(host, id).pictures[0].spots[0].cell
  host.send(Server.guesses.tag(id, 0, 0, lit.x, lit.y))
}

pub fn tag_and_pin(player: TestClient, id: Str, mirror: Int, tag: Tag, is_backward: Bool) {
  player.send(Server.guesses.tag(id, mirror, tag.after_round, tag.cell.x, tag.cell.y))
  player.send(Server.guesses.set_backward(id, mirror, is_backward))
  player.send(Server.pooling.pin(id, Seen.of(Guess { mirror, tag, is_backward })))
}

// ## What a player is told

pub fn code_of(player: TestClient, id: Str) -> Text { player.send(Server.games.show(id)).code }

pub fn id_in_seat(player: TestClient, id: Str, seat: Int) -> Text {
  copy player.send(Server.games.show(id)).crew[seat].id else panic("the seat is open")
}

pub fn names_in(player: TestClient, id: Str) -> List<Text> {
  player.send(Server.games.show(id)).crew.map(mate => mate.name)
}

pub fn progress_of(player: TestClient, id: Str) -> Progress {
  player.send(Server.games.show(id)).progress else panic("the game hasn't started")
}
