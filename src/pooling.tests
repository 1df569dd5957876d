import tasks
import server/scenarios { TestClient, kill, start, stored_rows }
import ../share/guess { Tag }
import ../share/setup { mirror_name }
import ./account { joined }
import ./crew
import ./deal { Dice, DiceFirst, LoadedDice }
import ./guesses
import ./hosting
import ./known_game { KnownGame, play_known_game }
import ./notes
import ./nudges
import ./puzzle { at, nudge }
import ./games
import ./set_up { begin, code_of, gather, id_in_seat, progress_of, tag_and_pin }

with Dice = LoadedDice()

// Each seat's switch and shared nudges, as this player is sent them.
fn KnownGame.shared(self, player: TestClient) -> List<Text> {
  progress_of(player, @id).pool.seats.map(seat => {
    names = seat.nudges.map(it => " {mirror_name(it.mirror)} {it.direction.name}")
    "{if seat.is_on { "on" } else { "off" }}{names.join(",")}"
  })
}

test "turning a switch off shares no more, and takes nothing back" with scenarios {
  play_known_game(known => {
    expect known.shared(known.bo) == ["off", "off", "off"]
    known.share(known.ann)
    known.play_round(1)
    known.choose(2, [0])
    expect known.shared(known.bo) == ["on A up", "off", "off"]

    known.share(known.ann, is_on: false)
    known.choose(2, [1, 2])
    known.share(known.ann, is_on: false)
    known.play_round(3)
    kill()
    start([])
    expect known.shared(known.bo) == ["off A up", "off", "off"]

    known.share(known.ann)
    for player in known.crew() {
      expect known.shared(player) == ["on A up, A left, B up", "off", "off"]
    }
  })
}

test "a seat that's left shares no more until its next player chooses to" with scenarios {
  (is_removed, is_cy_back) = (each(false, true), each(false, true))
  play_known_game(known => {
    KnownGame { ann, bo: _, cy, id } = known
    known.share(cy)
    known.play_round(1)
    known.choose(2, [2])
    if is_removed {
      ann.send(Server.crew.remove(id, id_in_seat(ann, id, 2)))
    } else {
      cy.send(Server.crew.leave(id))
    }

    expect known.share(cy) fails e and e.kind is :not_found
    next = if is_cy_back { copy cy } else { joined("di") }
    _ = next.send(Server.crew.join(code_of(ann, id)))
    known.choose(2, [0, 1])
    expect known.shared(ann) == ["off", "off", "off D left"]

    known.share(next)
    expect known.shared(ann) == ["off", "off", "on D left, D down"]
  })
}

test "when switches are worked as a round is played, every one counts" with scenarios {
  play_known_game(known => {
    known.share(known.ann)
    known.choose(1, [0, 1])
    simulate(only: [], () => {
      _ = tasks.all(
        () => known.share(known.ann, is_on: false),
        () => known.share(known.bo),
        () => known.choose(1, [2]),
      )
      shared = known.shared(known.cy)
      expect shared[0] is "off" | "off A up" and shared[1..] == ["on C down", "off"]

      known.play_round(2)
      expect known.shared(known.cy) == [copy shared[0], "on C down, C left", "off"]
    })
  })
}

test "a pin is a copy of a guess, which can be replaced or removed" with scenarios {
  play_known_game(known => {
    KnownGame { ann, bo, cy, id } = known
    known.play_round(1)
    known.pin(bo, 2, 1, -2, 1, is_backward: true)
    bo.send(Server.guesses.set_backward(id, 2, false))
    bo.send(Server.guesses.untag(id, 2))
    kill()
    start([])
    tag = Tag { after_round: 1, cell: at(-2, 1) }
    expect progress_of(ann, id).pool.pins == [Pin { mirror: 2, seat: 1, tag, is_backward: true }]

    known.pin(bo, 2, 0, 0, 2)
    expect progress_of(cy, id).pool.pins == [
      Pin { mirror: 2, seat: 1, tag: Tag { after_round: 0, cell: at(0, 2) }, is_backward: false },
    ]

    bo.send(Server.pooling.unpin(id, 2))
    expect progress_of(cy, id).pool.pins == []
    expect bo.send(Server.notes.mine(id)).guesses[0].tag?.cell == at(0, 2)
  })
}

// Returns why the call is refused, having checked that it changes nothing.
fn refusal_of(call: fn() fails calls.CallError) -> Text {
  saved = saved_rows()
  call() catch refusal {
    expect saved_rows() == saved
    return refusal.message
  }

  "It was accepted."
}

fn saved_rows() -> List<Text> {
  ["games", "puzzles", "notebooks"].flat_map(name => stored_rows(name).map(row => row.value))
}

test "a player pins only their own mirror, as they've tagged it" with scenarios {
  play_known_game(known => {
    KnownGame { ann, bo, cy: _, id } = known
    known.pin(ann, 0, 0, 2, 0)
    anns_guess = Seen.of(ann.send(Server.notes.mine(id)).guesses[0])
    untagged = "You can pin only a mirror that you've tagged."
    expect refusal_of(() => ann.send(Server.pooling.pin(id, Seen.of(Guess { mirror: 1 }))))
      == untagged
    expect refusal_of(() => bo.send(Server.pooling.pin(id, Seen.of(Guess { mirror: 0 }))))
      == untagged
    expect refusal_of(() => bo.send(Server.pooling.pin(id, anns_guess))).contains("has changed")
    for mirror in [0, 1, 4, -1] {
      expect refusal_of(() => bo.send(Server.pooling.unpin(id, mirror)))
        == "That isn't one of your mirrors."
    }

    // Ann moves her tag on another device, and the first one hasn't heard.
    ann.send(Server.guesses.tag(id, 0, 0, 0, 2))
    expect refusal_of(() => ann.send(Server.pooling.pin(id, anns_guess))).contains("has changed")
  })
}

test "nothing is shared or pinned in a lobby, after the end, or without a seat" with scenarios {
  play_known_game(known => {
    KnownGame { ann, bo: _, cy: _, id } = known
    known.pin(ann, 0, 0, 2, 0)
    seen = Seen.of(ann.send(Server.notes.mine(id)).guesses[0])
    (di, lobby) = (joined("di"), gather("Lyra", ann, []))
    expect di.send(Server.crew.invitation(code_of(ann, id))).name == "Orion"
    expect di.send(Server.games.show(id)) fails e and e.kind is :not_found
    expect refusals(di, id, seen).all(message => message.starts_with("You aren't in this game"))

    expect refusals(ann, lobby, Seen.of(Guess { mirror: 0 })) == [
      "This game hasn't started yet.",
      "This game hasn't started yet.",
      "You can pin only a mirror that you've tagged.",
      "This game hasn't started yet.",
    ]

    ann.send(Server.nudges.call_off(id))
    expect refusals(ann, id, seen).all(message => message == "This game is over.")
  })
}

fn refusals(player: TestClient, id: Str, seen: Seen<Guess>) -> List<Text> {
  [
    refusal_of(() => player.send(Server.pooling.set_sharing(id, true))),
    refusal_of(() => player.send(Server.pooling.set_sharing(id, false))),
    refusal_of(() => player.send(Server.pooling.pin(id, seen))),
    refusal_of(() => player.send(Server.pooling.unpin(id, 0))),
  ]
}

test "sharing and pinning don't restart the wait to take over" with scenarios {
  play_known_game(known => {
    KnownGame { ann, bo, cy: _, id } = known
    for round in 1..=2 { known.play_round(round) }
    known.choose(3, [1])
    scenarios.wait(9m)
    known.share(ann)
    known.pin(ann, 0, 2, 1, 1)
    expect not bo.send(Server.hosting.can_take_over(id))
    scenarios.wait(1m)
    bo.send(Server.hosting.take_over(id))
    expect progress_of(bo, id).my_choice == nudge(2, :up)
  })
}

test "when everyone pins at once, no pin is lost" with scenarios {
  play_known_game(known => {
    simulate(only: [], () => {
      _ = tasks.map_index(3, seat => known.pin(known.crew()[seat], seat + 1, 0, 2, 0))
      expect progress_of(known.ann, known.id).pool.pins.map(it => it.mirror).sorted() == [1, 2, 3]
    })
  })
}
