// The grid that the spots fall on. Its center is (0, 0), x grows to the right and y grows upward.
import json { Json }

pub data Cell { x: Int, y: Int }
pub Cell is Json

pub const center = Cell { x: 0, y: 0 }

pub table Direction | dx: Int | dy: Int {
  up                | 0       | 1
  down              | 0       | -1
  left              | -1      | 0
  right             | 1       | 0
}

pub data Nudge { mirror: Int, direction: Direction }
pub Nudge is Json

// Where a spot goes when its mirror is nudged.
pub fn Cell.nudged(self, direction: Direction, is_backward: Bool) -> Cell {
  claim result == match (direction, is_backward) {
    (:up, false) | (:down, true) => Cell { x: @x, y: @y + 1 }
    (:down, false) | (:up, true) => Cell { x: @x, y: @y - 1 }
    (:right, false) | (:left, true) => Cell { x: @x + 1, y: @y }
    (:left, false) | (:right, true) => Cell { x: @x - 1, y: @y }
  }

  if is_backward {
    Cell { x: @x - direction.dx, y: @y - direction.dy }
  } else {
    Cell { x: @x + direction.dx, y: @y + direction.dy }
  }
}

pub fn Cell.steps_out(self) -> Int { @x.abs() + @y.abs() }

// The light in one cell, which is from `count` mirrors.
pub data Spot { cell: Cell, count: Int }

pub data Picture { spots: List<Spot> }

// Takes a picture of spots that are in these cells.
pub fn picture_of(cells: [Cell]) -> Picture {
  // Every count is exact, and no light is left out or made up.
  claim every spot in result.spots {
    spot.count >= 1 and spot.count == cells.count(cell => cell == spot.cell)
  }

  claim every cell in cells {
    any spot in result.spots { spot.cell == cell }
  }

  // The order comes from the grid alone, so it can't hint at whose a spot is.
  claim every i in 1..result.spots.size {
    is_before(result.spots[i - 1].cell, result.spots[i].cell)
  }

  var spots = List<Spot>()
  in_order = cells.sorted_by(it => (it.y, it.x))
  for done, cell in in_order {
    invariant if done == 0 { spots.is_empty() } else { spots.last()?.cell == in_order[done - 1] }
    invariant every i in 1..spots.size { is_before(spots[i - 1].cell, spots[i].cell) }

    if spots.last()?.cell != cell {
      spots.push(Spot { cell, count: cells.count(other => other == cell) })
    }
  }

  Picture { spots }
}

spec fn is_before(a: Cell, b: Cell) -> Bool { a.y < b.y or (a.y == b.y and a.x < b.x) }

pub fn Picture.count_at(self, cell: Cell) -> Int {
  @spots.first_where(spot => spot.cell == cell)?.count else 0
}

test "spots that overlap are counted together, whatever order they come in" {
  (a, b) = (Cell { x: 2, y: -1 }, Cell { x: -3, y: 1 })
  picture = picture_of(each<List<Cell>>([a, b, a], [b, a, a], [a, a, b]))
  expect picture.spots == [Spot { cell: a, count: 2 }, Spot { cell: b, count: 1 }]
  expect picture.count_at(a) == 2 and picture.count_at(center) == 0
}
