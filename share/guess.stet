// What a player believes about one of their mirrors. Following a guess uses only that player's own
// nudges, so it can't tell them anything that they couldn't work out on paper.
import json { Json }
import ./sky { Cell, Nudge, center }

// "That's my spot", said of a cell in the picture that was taken after this many rounds.
pub data Tag { after_round: Int, cell: Cell }
pub Tag is Json

pub data Guess { key mirror: Int, tag: Tag? = none, is_backward: Bool = false }
pub Guess is Json

// Where the spot would be after `round` if the guess were right, given the player's nudge in each
// round. That may be before the picture that was tagged. It's none if the nudges don't reach that
// picture, as when a page hears of a tag before it hears of the round.
pub fn Guess.cell_after(self, round: Int, nudges: [Nudge]) -> Cell? {
  tag = try @tag
  if tag.after_round > nudges.size { return none }
  (then, now) = (@travel(nudges[..tag.after_round]), @travel(nudges[..round]))
  Cell { x: tag.cell.x + now.x - then.x, y: tag.cell.y + now.y - then.y }
}

fn Guess.travel(self, nudges: [Nudge]) -> Cell {
  var cell = center
  for nudge in nudges {
    if nudge.mirror == @mirror { cell = cell.nudged(nudge.direction, @is_backward) }
  }

  cell
}

test "a tag follows its own mirror's nudges, forward and back in time" {
  nudges = [
    Nudge { mirror: 4, direction: :up },
    Nudge { mirror: 5, direction: :left },
    Nudge { mirror: 4, direction: :right },
  ]
  normal = Guess { mirror: 4, tag: Tag { after_round: 1, cell: Cell { x: 2, y: 2 } } }
  backward = Guess { ..normal, is_backward: true }
  expect normal.cell_after(0, nudges) == Cell { x: 2, y: 1 }
  expect normal.cell_after(2, nudges) == Cell { x: 2, y: 2 }
  expect normal.cell_after(3, nudges) == Cell { x: 3, y: 2 }
  expect backward.cell_after(0, nudges) == Cell { x: 2, y: 3 }
  expect backward.cell_after(3, nudges) == Cell { x: 1, y: 2 }
  expect normal.cell_after(0, []) is none and normal.cell_after(1, nudges[..1]) is not none
  expect Guess { mirror: 4 }.cell_after(3, nudges) is none
}
