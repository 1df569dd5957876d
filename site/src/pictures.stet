// Reading pictures, and putting what they show into words.
import ../../share/setup { mirror_name }
import ../../share/sky { Cell, Nudge, Picture, Spot, center }

pub fn cell_name(cell: Cell) -> Text {
  if cell == center { "the center" } else { "({cell.x}, {cell.y})" }
}

pub fn picture_name(round: Int) -> Text {
  if round == 0 { "First picture" } else { "After round {round}" }
}

pub fn nudge_name(nudge: Nudge) -> Text { "{mirror_name(nudge.mirror)} {nudge.direction.name}" }

// The cells that have more light in `picture` than in `other`, each with how many spots more.
pub fn brighter(picture: Picture, other: Picture) -> List<Spot> {
  picture.spots
    .map(spot => Spot { cell: spot.cell, count: spot.count - other.count_at(spot.cell) })
    .filter(spot => spot.count > 0)
}

pub fn spot_names(spots: [Spot]) -> Text {
  names = spots.map(spot => {
    if spot.count == 1 { cell_name(spot.cell) } else { "{cell_name(spot.cell)} ×{spot.count}" }
  })

  names.join(", ")
}

// How many cells the grid needs on each side of the center. It's the same for all of a game's
// pictures, so that nothing jumps as a player looks through them.
pub fn grid_radius(pictures: [Picture], pinned: [Cell], reach: Int) -> Int {
  cells = pictures.flat_map(picture => picture.spots.map(spot => spot.cell)) + pinned
  max(reach, cells.map(cell => max(cell.x.abs(), cell.y.abs())).max() else 0)
}

test "a change counts the spots that came to a cell, less those that left it" {
  (a, b, c) = (Cell { x: 1, y: 0 }, Cell { x: 2, y: -1 }, Cell { x: 0, y: -7 })
  (before, after) = (sky.picture_of([a, a, a, b]), sky.picture_of([a, b, center, c]))
  expect spot_names(brighter(before, after)) == "(1, 0) ×2"
  expect spot_names(brighter(after, before)) == "(0, -7), the center"
  expect grid_radius([copy before], [], 3) == 3 and grid_radius([copy before], [c], 3) == 7
  expect grid_radius([after, before], [], 3) == 7
}
